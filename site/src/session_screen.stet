// One session, as the people in it see it.
import ../../src/sessions
import ./frame { Shell }
import ./session_parts { SessionHeading, StandardCard }

view SessionScreen(id: Text) at "/sessions/{id}" in Shell {
  live session = await Server.sessions.one(id)

  <header><SessionHeading session={@session}/></header>
  <StandardCard plan={@session.setup.plan}/>
}
