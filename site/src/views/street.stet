// The chain as a street, with each sale's date between the buyer and the seller.
import icons { Icon }
import ../desk
import ../model/chain { Household }
import ../model/planner
import ../wording/dates
import ../wording/phrases
import ./clicks { is_first_click }
import ./forms
import ./house { House }

pub view Street() {
  <ol class="street" aria-label="The chain, from its first buyer to its last seller">
    for position, household in desk.chain.households key position {
      <li>
        if position > 0 { <SaleTag sale={position - 1} seller={household}/> }
        <Plot position={position} household={household}/>
      </li>
    }
    if desk.chain.sale_count() == 0 {
      <li class="vacant" aria-hidden="true"><House position={desk.chain.households.size}/></li>
    }
  </ol>
}

view Plot(position: Size, household: Household) {
  live nights = desk.plan.map(plan => planner.nights_between(plan, position)) else 0

  <button
    class="plain plot"
    aria-label="Edit {household.name}"
    on.click={forms.open(:household(position))}
  >
    <House position={position}/>
    <strong>{household.name}<Icon name={icons.pencil}/></strong>
    <small>
      if position == 0 { "Nothing to sell" } else { {household.home} }
    </small>
    if @nights > 0 {
      <span class="bridging">
        <Icon name={icons.luggage}/>"Renting for {phrases.nights(@nights)}"
      </span>
    }
    if @nights < 0 {
      <span class="owning-both"><Icon name={icons.house_plus}/>{phrases.both_homes(-@nights)}</span>
    }
  </button>
}

view SaleTag(sale: Size, seller: Household) {
  live day = if seller.pinned is none { desk.plan?.get(sale) } else { seller.pinned }

  <div class="sale">
    if @day is some(day) {
      <button
        class="plain tag"
        aria-label="Pin {dates.short_date(day)} for {phrases.home(seller)}"
        aria-pressed={seller.pinned is not none}
        data-tip={if seller.pinned is none { "Pin this date once it’s agreed" } else { "Unpin" }}
        on.click={if is_first_click(event) { desk.toggle_pin(sale, day) }}
      >
        <Icon name={icons.pin}/>{dates.short_date(day)}
      </button>
    } else {
      <span class="tag unknown">"No date"</span>
    }
    <span class="arrow" aria-hidden="true">"buys"<Icon name={icons.move_right}/></span>
  </div>
}
