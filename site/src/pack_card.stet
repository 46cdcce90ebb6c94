// A desk's open pack, or the button that makes one.
import calls { Seen }
import icons { Icon }
import widgets/dialog
import widgets/toasts
import ../../src/packs { OpenPack }
import ./clock { when }

pub view PackCard(checkpoint_id: Text, pack: OpenPack?) {
  action make() {
    skip if running

    detail = "It takes the notes that are waiting here. Until they're entered or it's closed, nobody can change them or mark them."
    if await dialog.confirm("Make a paper pack?", detail: detail, accept: "Make the pack") {
      _ = await Server.packs.make(checkpoint_id)
    }
  }

  <div class="card row pack">
    if pack is some(open) {
      <div><b>"Paper pack"</b> <div class="muted">{describe(open)}</div></div>
      <div class="row end">
        <a class="button" href="/desk/{checkpoint_id}/packs/{open.id}/print">"Print"</a>
        <a class="button" href="/desk/{checkpoint_id}/packs/{open.id}">"Enter"</a>
        <CloseButton pack={open}/>
      </div>
    } else {
      <span class="muted">"No connection at this checkpoint?"</span>
      <button class="end" on.click={make()}><Icon name={icons.printer}/>"Make a paper pack"</button>
    }
  </div>
}

pub fn describe(pack: OpenPack) -> Text {
  "Made by {pack.maker}, {when(pack.made)} · {pack.notes.with_noun("note", "notes")} on paper"
}

view CloseButton(pack: OpenPack) {
  action close() {
    skip if running

    asked = copy pack
    detail: Text = if asked.notes == 0 {
      "No notes are still on paper."
    } else {
      "{asked.notes.with_noun("note is", "notes are")} still on paper, and will come off as not read."
    }

    if await dialog.confirm(
      "Close {asked.checkpoint}'s pack?",
      detail: "{detail} A closed pack can't be printed or entered.",
      accept: "Close the pack",
      is_destructive: true,
    ) {
      // allow(unchecked-edit): this is the number in the question, which no refresh changes
      await Server.packs.close(asked.checkpoint_id, asked.id, Seen.of(asked.notes))
      toasts.show("The pack has been closed.")
    }
  }

  <button class="ghost" on.click={close()}>"Close"</button>
}
