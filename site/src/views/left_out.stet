// The billets that aren't on the shortlist, grouped by what's in their way.
import ../bench
import ../rules/assessment { Assessment, Standing }
import ./billet_sheet { BilletLink }
import ./reasons { why_left_out }

pub view LeftOut() {
  <div class="groups">
    for standing in Standing.all {
      members = bench.shortlist.left_out.filter(it => it.standing() == standing)
      if not members.is_empty() { <Group standing={standing} members={members}/> }
    }
  </div>
}

view Group(standing: Standing, members: List<Assessment>) {
  <div class="group {standing.name}">
    <h3>"{standing.label} " <span class="badge">"{members.size}"</span></h3>
    <ul>
      for found in members key found.billet.name {
        <li>
          <BilletLink name={found.billet.name}/>
          <p>{why_left_out(found)}</p>
        </li>
      }
    </ul>
  </div>
}
