// "Make it a request", and the form that turns Sunday's window into a link.
import browser
import icons { Icon }
import unicode
import ../art/sketch { Portrait }
import ../rules/challenge { Challenge, Fault, Hitch, longest_role, longest_title, most_roles }
import ../rules/displays { Role }
import ../rules/link
import ../rules/measures { Placed }
import ../rules/remarks { and_list }
import ../rules/round { Round }
import ../state/game

const suggested_title = "A Sunday Scene"
const suggested_roles: [Str; most_roles] = ["countess", "chauffeur", "poet", "admiral", "lodger"]

pub view Making() {
  // The form has a copy of the window, so that another tab can't change it meanwhile.
  var sunday: Round? = none
  var hitch: Hitch? = none
  live is_landing = game.now.phase is :thrown(_)

  task forget_the_hitch {
    restart on game.window, @is_landing

    @hitch = none
  }

  fn begin() {
    @hitch = challenge.hitch(game.now)
    if @hitch is none { @sunday = game.now }
  }

  <div class="making">
    <button class="primary" on.click={begin()}>
      <Icon name={icons.send}/>"Make it a request"
    </button>
    <p id="hitch" class="problem" role="status">
      if @hitch is some(it) { {explain(it)} }
    </p>
  </div>
  if @sunday is some(staged) { <Form sunday={staged} on.close={@sunday = none}/> }
}

fn explain(hitch: Hitch) -> Text {
  match hitch {
    :landing(name) => "{name.label} is still landing."
    :no_figure => "A request needs a figure. Throw one in first."
    :too_many => "Five figures is the most that a request can have."
    :no_pose(names) => {
      who = and_list(names.map(name => "{name.label}"))
      "{who} {if names.size == 1 { "is" } else { "are" }} in the way. Every figure has to be in a pose."
    }
  }
}

fn complain(fault: Fault, window: [Placed]) -> Text {
  match fault {
    :bad_title => "The title needs 1 to {longest_title} characters."
    :bad_role(number) => "{window[number].name.label}'s role needs 1 to {longest_role} characters."
    :alike(earlier, later) =>
      "{window[earlier].name.label} and {window[later].name.label} can't have the same role."
  }
}

view Complaint(fault: Fault, window: [Placed]) {
  <p id="fault" class="problem" role="alert">{complain(fault, window)}</p>
}

view Form(sunday: Round, on.close) {
  var title: Text = suggested_title
  var typed: List<Role> = List.filled_by(sunday.window.size, number => {
    Role { ..challenge.choices(sunday.window[number])[0], title: suggested_roles[number] }
  })

  var has_tried = false
  var address: Text? = none

  live roles = @typed.map(role => Role { ..role, title: unicode.trim(role.title) })
  live fault = challenge.fault(unicode.trim(@title), @roles)

  // The number of the figure whose role is at fault.
  live culprit: Int? = match @fault {
    some(:bad_role(number) | :alike(_, number)) => number
    else => none
  }

  fn make_link() {
    @has_tried = true
    if @fault is not none {
      return Window.focus(if @culprit is some(number) { "role-{number}" } else { "request-title" })
    }

    made = Challenge.of(sunday, unicode.trim(@title), @roles) else panic("the form let it through")
    @address = "{window.origin}{window.location.pathname}#{link.write(made)}"
  }

  // A click outside would close a dialog.Dialog, and lose what was typed.
  <dialog aria-label="Your request" on.cancel={on.close()}>
    <div class="top">
      <h2>"Be the manager"</h2>
      <button on.click={on.close()}>"Close"</button>
    </div>

    // A link that no longer says what the form does mustn't be copied.
    <form on.submit={make_link()} on.input={@address = none}>
      <label>
        "Title"
        <input
          id="request-title"
          dir="auto"
          autocomplete="off"
          autofocus
          aria-invalid={@has_tried and @fault == :bad_title}
          value={edit @title}
        />
      </label>
      if @has_tried and @fault == :bad_title {
        <Complaint fault={:bad_title} window={sunday.window}/>
      }
      for number in 0..sunday.window.size {
        <Casting
          sunday={sunday}
          number={number}
          fault={if @has_tried and @culprit == number { @fault } else { none }}
          role={edit @typed[number]}
        />
      }
      if @address is none {
        <footer><button class="primary">"Make the link"</button></footer>
      }
    </form>
    if @address is some(address) { <Link address={address}/> }
  </dialog>
}

view Casting(sunday: Round, number: Int, fault: Fault?, edit role: Role) {
  live name = sunday.window[number].name.label

  <div class="casting" id="figure-{number}">
    <Portrait class="portrait" props={sunday.scene.props()} window={sunday.window} number={number}/>
    <div>
      <label>
        "{@name} is the"
        <input
          id="role-{number}"
          dir="auto"
          autocomplete="off"
          autocapitalize="none"
          aria-invalid={fault is not none}
          value={edit @role.title}
        />
      </label>
      if fault is some(it) { <Complaint fault={it} window={sunday.window}/> }
      <div class="choices" role="radiogroup" aria-label="{@name}'s pose">
        for i, choice in challenge.choices(sunday.window[number]) key i {
          <label>
            <input
              type="radio"
              name="pose-{number}"
              checked={@role.pose == choice.pose and @role.on == choice.on}
              on.change={@role = Role { ..choice, title: @role.title }}
            />
            {choice.wish()}
          </label>
        }
      </div>
    </div>
  </div>
}

view Link(address: Str) {
  var notice = "Whoever opens it gets your furniture, your request and a minute."

  <div class="sending">
    <label>"Your link" <input id="link" readonly value={address}/></label>
    <button
      class="primary"
      autofocus
      on.click={
        @notice = if await Clipboard.write(address) {
          "Copied. Now dare a friend."
        } else {
          "This browser wouldn't copy it. Select the link, and copy it yourself."
        }
      }
    >
      <Icon name={icons.clipboard_copy}/>"Copy"
    </button>
    <p role="status">{@notice}</p>
  </div>
}
