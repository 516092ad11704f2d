// The link by which a product owner lets people in.
import browser
import icons { Icon }
import locale
import widgets/toasts
import ../../src/invitations

pub view InvitationLink(team_id: Text) {
  live current = Server.invitations.current_code(team_id)
  live disabled_names = Server.invitations.disabled_names(team_id)

  <section>
    <hgroup>
      <h2>"Invite people"</h2>
      <p>"Anyone who has the link can join this team."</p>
    </hgroup>
    if @disabled_names is some(names) and not names.is_empty() {
      <p class="alert warning">
        "Nobody can join while a member's account is disabled. Remove {locale.list(names)} first."
      </p>
    }
    match @current {
      some(some(code)) => <OpenLink team_id={team_id} code={code}/>
      some(none) => <div>
        <button class="primary" on.click={await Server.invitations.make_link(team_id)}>
          <Icon name={icons.link}/>
          "Make a link"
        </button>
      </div>
      none => <p class="muted">"Loading…"</p>
    }
  </section>
}

// A browser doesn't send what follows the # to any server, so the code stays out of access logs.
view OpenLink(team_id: Text, code: Text) {
  var origin = ""
  live link = "{@origin}/join/{team_id}#{code}"

  task find_origin { @origin = window.location.origin }

  <div class="row">
    <input aria-label="Invitation link" value={@link} readonly/>
    <button class="primary" on.click={await copy_link(@link)}>
      <Icon name={icons.link}/>"Copy link"
    </button>
    <button class="ghost" on.click={await Server.invitations.end_link(team_id)}>"Turn off"</button>
  </div>
}

fn copy_link(link: Text) {
  if await Clipboard.write(link) {
    toasts.show("The link has been copied.", kind: :success)
  } else {
    toasts.show(
      "Your browser wouldn't copy it. Select the link and copy it yourself.",
      kind: :warning,
    )
  }
}
