// Names each completed sale that stops the chain, and the entries that it conflicts with.
import ../desk
import ../wording/reasons

pub view Conflicts() {
  for sale, found in desk.sale_conflicts key sale {
    if found.is_empty() { continue }
    seller = desk.chain.households.get(sale + 1) else continue
    day = seller.pinned else continue
    <div class="conflicts">
      <p>{reasons.sale_in_conflict(seller, day, desk.today)}</p>
      <ul>
        for i, conflict in found key i {
          <li>{reasons.conflicting_entry(desk.chain, desk.today, sale, conflict)}</li>
        }
      </ul>
    </div>
  }
}
