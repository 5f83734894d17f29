// A page for reweighting the parts of a technical interview against how candidates did later.
import widgets/toasts
import widgets/tooltips
import ./views/advice { Advice }
import ./views/candidate_table { CandidateTable }
import ./views/controls { Controls }
import ./views/logbook_table { LogbookTable }
import ./views/plot { Plot }
import ./views/reveal { Reveal }
import ./views/save_form { SaveForm }
import ./views/set_table { SetTable }

view Page() {
  <div class="page">
    <header class="masthead">
      <hgroup>
        <h1>"Scorecard calibration"</h1>
        <p>
          "Each dot is a made-up interview. Candidates who later won a client's final round are good, "
          "and those who lost one are weak. Can you tell them apart better than today's scheme does?"
        </p>
      </hgroup>
    </header>
    <aside class="controls" aria-label="Your scheme">
      <Controls/><Advice/><SaveForm/>
    </aside>
    <main><Plot/><SetTable/><LogbookTable/><CandidateTable/></main>
    <Reveal/>
    <toasts.ToastList/>
    <tooltips.Tooltips popup_class="tip"/>
  </div>
}
