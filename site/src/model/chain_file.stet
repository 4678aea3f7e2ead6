// A chain as a file, which she downloads for a colleague to open.
import json
import unicode
import ./chain { Chain }

pub fn write(chain: Chain) -> Text { json.encode(chain) }

// A file may have been edited by hand, so its names have to pass the form's checks.
pub fn read(text: Str) -> Chain? {
  opened = try json.try_decode<Chain>(text)
  names = opened.households.map(it => unicode.name_key(it.name))
  if opened.households.any(it => unicode.trim(it.name).is_empty()) { return none }
  if Set.of(names).size < names.size { return none }
  if opened.households.first()?.pinned is not none { return none }  // They have no sale to pin.
  opened
}
