import ../app { Layout }
import ../college/larkfield { alumni }
import ../parts { Face }
import ../rules/ties { Group, Kind }

const faces_shown = 7

view Groups() at "/groups" in Layout {
  <title>"Groups · A Warm Introduction"</title>
  <hgroup>
    <h1>"Groups"</h1>
    <p>"Where members met. The smallest come first, since they make the strongest ties."</p>
  </hgroup>
  for kind in Kind.all {
    <h2>{kind.plural}</h2>
    <div class="groups">
      for group in larkfield.groups.sorted_by(one => one.size) if group.kind == kind {
        <Tile group={group}/>
      }
    </div>
  }
}

view Tile(group: Group) {
  live memberships = alumni.memberships(group)

  <a class="card group" href="/groups/{group.id}">
    <h3>{group.name}</h3>
    <small class="muted">
      "{Int(group.size).with_commas()} people at a time · {@memberships.size} in the network"
    </small>
    <span class="faces">
      for at, membership in @memberships if at < faces_shown key at { <Face id={membership.id}/> }
      if @memberships.size > faces_shown {
        <small class="muted">"+{@memberships.size - faces_shown}"</small>
      }
    </span>
  </a>
}
