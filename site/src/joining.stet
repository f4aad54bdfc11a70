// Handing out a class code, and joining a session with it.
import browser { window }
import icons { Icon }
import router
import widgets/dialog
import widgets/toasts
import ../../src/roster
import ./frame { Field, Shell }

pub view JoinCard(code: Str = "") {
  // allow(unchecked-edit): The code comes from a link, and joining replaces nothing.
  <form
    class="card"
    on.submit={
      id = await Server.roster.join(form)
      router.push("/sessions/{id}")
    }
  >
    <h2>"Join a session"</h2>
    <Field
      label="Class code"
      name="code"
      value={code}
      placeholder="XXXX-XXXX"
      required
      autocomplete="off"
      autocapitalize="characters"
    />
    <button>"Join session"</button>
  </form>
}

// An instructor's link leads here. The code follows the #, which keeps it out of access logs.
view JoinScreen() at "/join" in Shell {
  <title>"Join a session"</title>
  <h1>"You're invited"</h1>
  <div class="slim"><JoinCard code={router.fragment()}/></div>
}

pub view ClassCodeCard(session_id: Text, code: Str) {
  action copy_link() {
    skip if running

    if await Clipboard.write("{window.origin}/join#{code}") {
      toasts.show("The link is copied.", kind: :success)
    } else {
      toasts.show("The link couldn't be copied. Read out the code instead.", kind: :warning)
    }
  }

  action change_code() {
    skip if running

    detail = "The old code and its link will stop working. Those who have joined stay in."
    if await dialog.confirm("Change the class code?", detail: detail, accept: "Change it") {
      await Server.roster.change_code(session_id)
    }
  }

  <div class="card stack">
    <h2>"Class code"</h2>
    <p class="code">{code}</p>
    <div class="row">
      <button class="small" on.click={copy_link()}><Icon name={icons.link}/>"Copy a link"</button>
      <button class="ghost small" on.click={change_code()}>"Change code"</button>
    </div>
  </div>
}
