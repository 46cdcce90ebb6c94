// What the entry screen remembers of the entries that it has sent. A save can be slow, so what its
// outcome does to the screen depends on whether the marshal has gone on to another bib by then:
//
//                    Saved                Refused
//   Hasn't gone on   the bib is cleared   the runner's form says why
//   Has gone on      the bib is left      a warning under the bib says why

pub type SentEntries {
  // The runner who was last sent, until the marshal goes on.
  watched_id: Text? = none,
  // By runner. One that a form shows is kept too, since the form may go before it has been read.
  refusals: Map<Text, Text> = Map(),
}

pub fn SentEntries.new() -> SentEntries { SentEntries {} }

// A form can be sent just after another bib was typed, before that runner's form has replaced it.
pub fn SentEntries.add(edit self, runner_id: Str, is_bib_theirs: Bool) {
  @watched_id = if is_bib_theirs { runner_id } else { none }
  @dismiss(runner_id)
}

pub fn SentEntries.go_on(edit self) { @watched_id = none }

pub fn SentEntries.may_clear_bib(self, saved_id: Str) -> Bool { @watched_id == saved_id }

pub fn SentEntries.refuse(edit self, runner_id: Str, warning: Str) {
  @refusals[runner_id] = warning
}

pub fn SentEntries.form_shows_refusal(self, runner_id: Str) -> Bool { @watched_id == runner_id }

// Returns each with its runner's id.
pub fn SentEntries.warnings_under_bib(self) -> List<(Text, Text)> {
  @refusals
    .map((runner_id, warning) => (runner_id, warning))
    .filter(((runner_id, _)) => not @form_shows_refusal(runner_id))
}

pub fn SentEntries.dismiss(edit self, runner_id: Str) { _ = @refusals.swap_remove(runner_id) }
