// The forms for writing a note, changing one and moving one.
import calls
import editing { Draft }
import icons { Icon }
import text_search
import widgets/combobox { Option, SelectField }
import widgets/dialog
import widgets/toasts
import ../../share/course { Distance, km_text }
import ../../share/journey { Journey }
import ../../share/note_text { max_note_length }
import ../../share/routing { ReturnReason, return_reason, waiting_stop }
import ../../src/notes { Letter, OwnNote }
import ../../src/tracking { RunnerPage }
import ./layout { Field, SaveOrCancel }

pub view NewNoteForm(page: RunnerPage, writer: Text) {
  var draft = Draft<Letter>.blank().preset((edit new) => new.signature.set(writer))

  <form
    class="card new-note"
    edits={edit @draft}
    key={page.runner.id}
    on.submit={
      _ = await Server.notes.write(page.runner.id, form)
      form.reset()
      toasts.show("Your note to {page.runner.name} has been saved.", kind: :success)
    }
  >
    <LetterFields letter={edit @draft} journey={copy page.journey}/>
    <footer><button class="primary"><Icon name={icons.send}/>"Send note"</button></footer>
  </form>
}

pub view NoteEditor(note: OwnNote, runner_id: Text, on.close) {
  live page = Server.tracking.runner(runner_id)
  var draft = Draft.of(note.letter)

  <dialog.Dialog aria-label="Edit your note" on.close={on.close()}>
    <form
      edits={edit @draft}
      key={note.id}
      on.submit={
        await Server.notes.rewrite(note.id, form)
        on.close()
      }
    >
      <h2>"Edit your note"</h2>
      <LetterFields letter={edit @draft} journey={@page?.journey}/>
      <SaveOrCancel on.cancel={on.close()}/>
    </form>
  </dialog.Dialog>
}

// Asks for a runner other than `runner_id`, and gives their id to `on.move`.
pub view NoteMover(letter: Letter, runner_id: Text, on.move: Text, on.close) {
  var search = ""
  var chosen = Draft<Text?>.blank()
  live board = Server.tracking.board()
  live matches = @board.map(
    all => all.runners
      .map(it => Option { value: it.runner.id, label: "{it.runner.bib} {it.runner.name}" })
      .filter(it => it.value != runner_id and text_search.contains(it.label, @search.trim()))
  )

  live page = Server.tracking.runner(@chosen.value() else runner_id)
  live journey = if @chosen.value() is none { none } else { @page?.journey }

  fn send(id: Text?) {
    await on.move(id else fail calls.invalid("Choose a runner."))
  }

  <dialog.Dialog aria-label="Move your note" on.close={on.close()}>
    <form edits={edit @chosen} key={runner_id} on.submit={await send(form)}>
      <h2>"Move your note"</h2>
      <blockquote class="note-paper">{letter.text}</blockquote>
      <label>
        "Move it to"
        <SelectField
          value={edit @chosen}
          options={@matches}
          mode={:auto_highlight}
          placeholder="Name or bib"
          style.width="100%"
          no_options="No other runner has that name or bib."
          on.search={@search = value}
          required
        />
      </label>
      if @journey is some(known) { <Destination journey={known} hold={letter.hold}/> }
      <SaveOrCancel save="Move it" is_ready={@journey is not none} on.cancel={on.close()}/>
    </form>
  </dialog.Dialog>
}

view LetterFields(edit letter: Draft<Letter>, journey: Journey?) {
  live length = @letter.text.text().char_count()

  // A distance that can't be read has no value either, but it doesn't mean "as soon as possible".
  live is_hold_clear = @letter.hold.value() is not none or @letter.hold.text().is_blank()

  <div>
    <label>
      "Your note" <textarea class="note-paper" value={edit @letter.text} required></textarea>
    </label>
    <p class="note-hint">
      <span>"A marshal will read it aloud."</span>
      <span class.danger={@length > max_note_length}>"{@length} / {max_note_length}"</span>
    </p>
  </div>
  <div class="field-pair">
    <Field label="Signed" value={edit @letter.signature} required/>
    <Field label="Hold until km (optional)" inputmode="decimal" value={edit @letter.hold}/>
  </div>
  if @is_hold_clear and journey is some(known) {
    <Destination journey={known} hold={@letter.hold.value()}/>
  }
}

// The page works this out with the function that the server routes by.
view Destination(journey: Journey, hold: Distance?) {
  if waiting_stop(journey, hold) is some(stop) {
    <p class="destination">
      <Icon name={icons.map_pin}/>
      <span>"It will wait at " <b>{stop.name}</b> ", {km_text(stop.distance)}."</span>
    </p>
  } else {
    <p class="destination warning">
      <Icon name={icons.undo_2}/>
      <span>"It would be returned. {explain(return_reason(journey, hold))}"</span>
    </p>
  }
}

pub table explain(reason: ReturnReason) -> Str {
  :withdrawn     => "The runner has withdrawn from the race."
  :no_course     => "The organizer hasn't listed any checkpoints yet."
  :beyond_finish => "It's held until after the finish."
  :left_finish   => "The runner has finished, and has left the last checkpoint."
}
