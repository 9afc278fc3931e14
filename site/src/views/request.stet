// The manager's request, with how each of its roles is getting on.
import icons { Icon }
import ../art/sketch { Sketch }
import ../rules/displays { Role }
import ../rules/remarks
import ../rules/review { Standing }
import ../state/game
import ../state/showing
import ./furnishing { Furnishing }
import ./making { Making }

pub view Request() {
  <aside class="memo" aria-label="The manager's request">
    <p class="from">"From the manager · {game.day.label()}"</p>
    <h2 dir="auto">{game.scene.title()}</h2>
    <p class="message">"“{game.scene.memo()}”"</p>
    if game.scene.is_free_play() {
      <p class="extra">"There's no clock today. The handbook has poses to collect."</p>
      <ul>
        for number, placed in game.window key placed.name {
          <li class="extra">
            <b>{placed.name.label}</b>" is {remarks.label(number, game.window, [])}."
          </li>
        }
      </ul>
      <Making/>
      <Furnishing/>
    } else {
      <ul>
        for i, role in game.roles { <RoleCard role={role} standing={showing.standings[i]}/> }
      </ul>
      <p class="tally">
        <b>"{showing.filled} of {game.roles.size} roles filled."</b>" One role per mannequin."
      </p>
    }
  </aside>
}

fn name_of(number: Int) -> Str { showing.window[number].name.label }

view RoleCard(role: Role, standing: Standing) {
  live player = standing.player().map(number => showing.window[number].name)

  <li class="role" class.filled={standing is :filled(_)}>
    <Sketch class="sketch" pose={role.pose} outfit={@player?.outfit() else 3}/>
    <div>
      <h3>"The "<bdi>{role.title}</bdi>", "<i>{role.wish()}</i></h3>
      <p class="needs">{role.pose.needs(on: role.on).join(" · ")}</p>
      match standing {
        :filled(number) => <p class="standing">
          <Icon name={icons.check}/>"Played by {name_of(number)}"
        </p>
        :near_miss(number, missing) => <p class="standing">
          "{name_of(number)} only lacks: {missing.shortfall(game.window[number])}"
        </p>
        :busy(number, other) => <p class="standing">
          "{name_of(number)} would do, but is already the {other.title}"
        </p>
        :vacant => {}
      }
      if standing is not :filled(_) { <p class="tip">{remarks.tip(role.pose)}</p> }
    </div>
  </li>
}
