// A page for reweighting the parts of a technical interview against how candidates did later.
import widgets/dialog
import widgets/toasts
import widgets/tooltips
import ./archive
import ./presses/press
import ./rules/history { History }
import ./rules/logbook { Logbook }
import ./rules/sliders { Sliders }
import ./views/advice { Advice }
import ./views/allowance_grid { AllowanceGrid }
import ./views/candidate_table { CandidateTable }
import ./views/controls { Controls }
import ./views/logbook_table { LogbookTable }
import ./views/masthead { Masthead }
import ./views/notes { Notes }
import ./views/plot { Plot }
import ./views/reveal { Reveal }
import ./views/save_form { SaveForm }
import ./views/set_table { SetTable }

// No scheme gets into a logbook, and so meets the sealed records, except by being saved.
claim never uses Logbook.save except [archive.save]

// Saved schemes are given up only after a yes.
claim before archive.start_next_history(given_up) {
  given_up.entries.is_empty() or dialog.confirm returned true
}

// A suggestion is just what History.suggestion gave, which no sealed record can influence, and it's
// taken back only when Undo is pressed.
claim before Sliders.take_suggestion(_, scheme) { History.suggestion returned scheme }
claim before Sliders.undo(_) { toasts.show_with_button returned true }

view Page() {
  <div class="page" on.mount={press.listen()}>
    <Masthead/>
    <main>
      <Plot/>
      <aside class="controls" aria-label="Your scheme">
        <Controls/>
        <Advice/>
        <SaveForm/>
      </aside>
      <div class="details">
        <SetTable/>
        <AllowanceGrid/>
        <LogbookTable/>
        <CandidateTable/>
        <Notes/>
      </div>
    </main>
    <Reveal/>
    <dialog.ConfirmDialog/>
    <toasts.ToastList/>
    <tooltips.Tooltips popup_class="tip"/>
  </div>
}
