// Which form is open, if any. Buttons all over the page open them.
import ./chain_form { ChainForm }
import ./household_form { HouseholdForm }

pub type Form = chain | new_household | household(Size)

var shown: Form? = none

pub fn open(form: Form) { @shown = form }

pub view OpenForm() {
  match @shown {
    none => {}
    some(:chain) => <ChainForm on.close={@shown = none}/>
    some(:new_household) => <HouseholdForm position={none} on.close={@shown = none}/>
    some(:household(position)) => <HouseholdForm position={position} on.close={@shown = none}/>
  }
}
