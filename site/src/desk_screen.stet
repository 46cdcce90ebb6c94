// A checkpoint's desk, where marshals see who's coming and record who arrives and leaves.
import calls
import widgets/tabs
import ../../share/course { km_text }
import ../../src/packs
import ../../src/posts
import ../../src/roster { Presence, Roster }
import ./desk_actions { record_arrival, record_mass_start }
import ./layout { Shell }
import ./pack_card { PackCard }
import ./roster_table { RosterTable }

view DesksScreen() at "/desk" in Shell {
  live workplaces = await Server.posts.mine()

  <title>"Desks"</title>
  <h1>"Which checkpoint are you at?"</h1>
  if @workplaces.is_empty() {
    <p class="empty">"You aren't posted to a checkpoint. The organizer can post you to one."</p>
  }
  <ul class="desks">
    for place in @workplaces {
      <li>
        <a class="card" href="/desk/{place.id}">
          <b>{place.name}</b><span class="muted">{km_text(place.distance)}</span>
        </a>
      </li>
    }
  </ul>
}

table heading(presence: Presence) -> Str {
  :here     => "Here now"
  :expected => "Expected"
  :gone     => "Gone"
}

view DeskScreen(id: Text, edit show: Presence = :here) at "/desk/{id}" in Shell {
  live roster = await Server.roster.for_checkpoint(id)
  live pack = await Server.packs.at_desk(id)
  live shown = @roster.runners.filter(it => it.presence == @show)
  live unread = @roster.runners.sum(it => it.unread)

  <title>"{@roster.checkpoint.name} desk"</title>
  <header>
    <hgroup>
      <h1>{@roster.checkpoint.name}</h1>
      <p>"{km_text(@roster.checkpoint.distance)} · {@unread.with_noun("note", "notes")} waiting"</p>
    </hgroup>
    <a href="/desk">"Change desk"</a>
  </header>
  <ArrivalForm roster={@roster} on.arrive={@show = :here}/>
  <PackCard checkpoint_id={id} pack={@pack}/>
  <tabs.Tabs
    id="roster"
    aria-label="Runners to show"
    items={[Presence.here, Presence.expected, Presence.gone]}
    selected={@show}
    on.select={@show = value}
  >
    view label(presence) {
      "{heading(presence)} {@roster.runners.count(it => it.presence == presence)}"
    }
  </tabs.Tabs>
  <tabs.Panel id="roster">
    <RosterTable key={@show.name} runners={@shown} presence={@show}>
      if @show is :here and @shown.size > 1 {
        <button
          on.click={
            await record_mass_start(id, @shown.map(it => it.runner.id), @shown.sum(it => it.unread))
          }
        >
          "Everyone has left"
        </button>
      }
    </RosterTable>
  </tabs.Panel>
}

// The runner's name shows as their bib is typed, so that a slip is seen before it's saved.
view ArrivalForm(roster: Roster, on.arrive) {
  var typed = ""
  live runner = roster.runners.first_where(it => it.runner.bib == @typed.trim().to_int())?.runner

  <form
    class="card arrival"
    on.submit={
      found = copy (@runner else fail calls.invalid("No runner has that bib."))
      await record_arrival(roster.checkpoint.id, found)
      @typed = ""
      await on.arrive()
    }
  >
    <label>
      "Bib number" <input inputmode="numeric" autocomplete="off" required value={edit @typed}/>
    </label>
    <button class="primary">"Record arrival"</button>
    <output>
      if @runner is some(known) {
        {known.name}
      } else {
        <span class="muted">"Type a bib to see whose it is."</span>
      }
    </output>
  </form>
}
