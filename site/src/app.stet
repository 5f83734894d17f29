// A page for reweighting the parts of a technical interview against how candidates did later.
import widgets/dialog
import widgets/toasts
import widgets/tooltips
import ./views/advice { Advice }
import ./views/candidate_table { CandidateTable }
import ./views/controls { Controls }
import ./views/logbook_table { LogbookTable }
import ./views/masthead { Masthead }
import ./views/notes { Notes }
import ./views/plot { Plot }
import ./views/reveal { Reveal }
import ./views/save_form { SaveForm }
import ./views/set_table { SetTable }

view Page() {
  <div class="page">
    <Masthead/>
    <main>
      <Plot/>
      <aside class="controls" aria-label="Your scheme">
        <Controls/>
        <Advice/>
        <SaveForm/>
      </aside>
      <div class="details">
        <SetTable/>
        <LogbookTable/>
        <CandidateTable/>
        <Notes/>
      </div>
    </main>
    <Reveal/>
    <dialog.ConfirmDialog/>
    <toasts.ToastList/>
    <tooltips.Tooltips popup_class="tip"/>
  </div>
}
