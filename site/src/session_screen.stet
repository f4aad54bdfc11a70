// One session, as the people in it see it.
import ../../src/dogs
import ../../src/roster
import ../../src/sessions
import ./frame { Shell }
import ./joining { ClassCodeCard }
import ./roster_cards { ClassCard, MyDogsCard }
import ./session_parts { SessionHeading, StandardCard }

view SessionScreen(id: Text) at "/sessions/{id}" in Shell {
  live session = await Server.sessions.one(id)
  live attendees = await Server.roster.list(id)
  live my_dogs = await Server.dogs.mine()
  live entered = @attendees.first_where(person => person.is_me)?.dogs else []

  <header><SessionHeading session={@session}/></header>
  <div class="with-aside">
    <div class="stack">
      <MyDogsCard session_id={id} my_dogs={@my_dogs} entered={@entered}/>
    </div>
    <aside class="stack">
      if @session.class_code is some(code) { <ClassCodeCard code={code}/> }
      <StandardCard plan={@session.setup.plan}/>
      <ClassCard attendees={@attendees}/>
    </aside>
  </div>
}
