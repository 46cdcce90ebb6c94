// Where a marshal enters what happened on paper, one runner at a time.
import calls { Edit }
import editing { Draft }
import form_state
import icons { Icon }
import locale
import widgets/toasts
import ../../src/entries { RunnerEntry, Stay, Tick }
import ../../src/tracking { Entrant }
import ./layout { Shell }
import ./moment_fields { MomentFields, chosen_date_of }
import ./pack_card { describe }
import ./sent_entries { SentEntries }

view EntryScreen(
  id: Text,
  pack_id: Text,
  edit bib: Text = "",
) at "/desk/{id}/packs/{pack_id}" in Shell {
  live page = await Server.entries.find(id, pack_id, @bib.trim().to_int())
  var last_arrival: Moment? = none
  var sent = SentEntries()

  // This is the screen's job, since the runner's form may have gone by the time that it's saved.
  fn save(take runner: Entrant, take filled: FilledIn) {
    @sent.add(runner.id, @bib.trim().to_int() == runner.bib)
    await Server.entries.enter(id, pack_id, runner.id, filled.ticks, filled.stay) catch refusal {
      outcome = if refusal.kind is :uncertain { "may not have been" } else { "wasn't" }
      @sent.refuse(runner.id, "{runner.name}'s entry {outcome} saved. {refusal.message}")
      if @sent.form_shows_refusal(runner.id) { fail refusal }
      return
    }

    toasts.show("{runner.name} has been entered.", kind: :success)
    if form_state.typed(filled.stay).arrived is some(arrived) { @last_arrival = arrived }
    if @sent.may_clear_bib(runner.id) {
      @bib = ""
      Window.focus("bib")
    }
  }

  <title>"Enter {@page.pack.checkpoint}'s pack"</title>
  <div class="stack entering">
    <a class="row" href="/desk/{id}"><Icon name={icons.arrow_left}/>"Back to the desk"</a>
    <hgroup><h1>"Enter {@page.pack.checkpoint}'s pack"</h1><p>{describe(@page.pack)}</p></hgroup>
    <label>
      "Bib number"
      <input
        id="bib"
        inputmode="numeric"
        autocomplete="off"
        value={edit @bib}
        on.input={@sent.go_on()}
      />
    </label>
    for (runner_id, warning) in @sent.warnings_under_bib() key runner_id {
      <div class="alert danger row" role="alert">
        <span>{warning}</span>
        <button class="ghost small end" on.click={@sent.dismiss(runner_id)}>"Got it"</button>
      </div>
    }
    if @page.found is some(found) {
      if found.is_entered {
        <p class="empty">"{found.runner.name} has already been entered for this pack."</p>
      } else {
        <EntryForm
          key={found.runner.id}
          entry={found}
          last_arrival={@last_arrival}
          on.save={await save(found.runner, value)}
        />
      }
    } else if @bib.is_blank() {
      <p class="empty">"Type a bib from the time sheet."</p>
    } else {
      <p class="empty">"No runner has that bib."</p>
    }
  </div>
}

data FilledIn { ticks: List<Tick>, stay: Edit<Stay> }

view EntryForm(entry: RunnerEntry, last_arrival: Moment?, on.save: FilledIn) {
  live runner = entry.runner
  var draft = Draft.of(entry.stay)
  var opened = Clock.now()

  // This is live, since the form can appear just before the last runner's save has ended.
  live default_date =
    locale.local_date(last_arrival else @opened) else panic("a device knows its own zone")

  // Whether each note was read, by its id. It starts empty, and nothing is put back after a reload.
  var answers = Map<Text, Bool>()

  fn ticks() -> List<Tick> {
    entry.notes.map(note => {
      was_read =
        @answers.get(note.id) else fail calls.invalid("Say whether number {note.number} was read.")
      Tick { note_id: note.id, was_read }
    })
  }

  fn send(take given: List<Tick>, stay: Edit<Stay>) {
    await on.save(FilledIn { ticks: given, stay })
  }

  <form class="card" edits={edit @draft} key={@runner.id} on.submit={await send(ticks(), form)}>
    <h2><span class="bib">"{@runner.bib}"</span> " {@runner.name}"</h2>
    <MomentFields label="Arrived" part={edit @draft.arrived} default_date="{@default_date}"/>
    <MomentFields
      label="Left"
      part={edit @draft.left}
      default_date={chosen_date_of(@draft.arrived) else "{@default_date}"}
    />
    if entry.notes.is_empty() {
      <p class="muted">"They have no notes in this pack."</p>
    } else {
      <button type="button" on.click={@answers = Map.of(entry.notes, note => (note.id, true))}>
        <Icon name={icons.check}/>"All were read"
      </button>
    }
    for note in entry.notes {
      <fieldset>
        <legend>"Number {note.number}, from {note.signature}"</legend>
        <blockquote class="note-paper">{note.text}</blockquote>
        <div class="row">
          for was_read in [true, false] key was_read {
            <label>
              <input
                type="radio"
                name="note-{note.number}"
                aria-label="Number {note.number} {if was_read { "was" } else { "wasn't" }} read"
                data-never-store=""
                checked={@answers.get(note.id) == was_read}
                on.change={@answers[note.id] = was_read}
              />
              if was_read { "Read" } else { "Not read" }
            </label>
          }
        </div>
      </fieldset>
    }
    <p class="muted">"A runner can only be entered once for this pack."</p>
    <footer><button class="primary">"Enter {@runner.name}"</button></footer>
  </form>
}
