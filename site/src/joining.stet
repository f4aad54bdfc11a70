// Handing out a class code, and joining a session with it.
import browser { window }
import icons { Icon }
import router
import widgets/toasts
import ../../src/roster
import ./frame { Field, Shell }

pub view JoinCard(code: Str = "") {
  // allow(unchecked-edit): The code comes from a link, and joining replaces nothing.
  <form
    class="card"
    on.submit={
      id = await Server.roster.join(form)
      router.push("/sessions/{id}")
    }
  >
    <h2>"Join a session"</h2>
    <Field
      label="Class code"
      name="code"
      value={code}
      placeholder="XXXX-XXXX"
      required
      autocomplete="off"
      autocapitalize="characters"
    />
    <button>"Join session"</button>
  </form>
}

// An instructor's link leads here. The code follows the #, which keeps it out of access logs.
view JoinScreen() at "/join" in Shell {
  <title>"Join a session"</title>
  <h1>"You're invited"</h1>
  <div class="slim"><JoinCard code={router.fragment()}/></div>
}

pub view ClassCodeCard(code: Str) {
  <div class="card stack">
    <h2>"Class code"</h2>
    <p class="code">{code}</p>
    <div class="row">
      <button
        class="small"
        on.click={
          if await Clipboard.write("{window.origin}/join#{code}") {
            toasts.show("The link is copied.", kind: :success)
          } else {
            toasts.show("The link couldn't be copied. Read out the code instead.", kind: :warning)
          }
        }
      >
        <Icon name={icons.link}/>
        "Copy a link"
      </button>
    </div>
  </div>
}
