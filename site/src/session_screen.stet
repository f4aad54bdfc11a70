// One session, as the people in it see it.
import ../../src/dogs
import ../../src/progress
import ../../src/roster
import ../../src/sessions
import ./frame { Shell }
import ./handler_panel { EarlierSearches }
import ./joining { ClassCodeCard }
import ./roster_cards { ClassCard, MyDogsCard }
import ./search_card { PauseCard, SearchCard }
import ./session_parts { SessionHeading, StandardCard }

view SessionScreen(id: Text) at "/sessions/{id}" in Shell {
  live session = await Server.sessions.one(id)
  live attendees = await Server.roster.list(id)
  live my_dogs = await Server.dogs.mine()
  live searches = await Server.progress.list(id)
  live finished = @searches.filter(search => search.stage is :finished)
  live entered = @attendees.first_where(person => person.is_me)?.dogs else []

  <header><SessionHeading session={@session}/></header>
  <div class="with-aside">
    <div class="stack">
      if @searches.first() is some(search) and search.stage != :finished {
        <SearchCard key={search.number} session={@session} attendees={@attendees} search={search}/>
      } else {
        <PauseCard session={@session} attendees={@attendees} earlier={@searches}/>
      }
      <MyDogsCard session_id={id} my_dogs={@my_dogs} entered={@entered}/>
      if not @finished.is_empty() { <EarlierSearches searches={@finished}/> }
    </div>
    <aside class="stack">
      if @session.class_code is some(code) { <ClassCodeCard code={code}/> }
      <StandardCard plan={@session.setup.plan}/>
      <ClassCard attendees={@attendees}/>
    </aside>
  </div>
}
