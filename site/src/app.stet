// A calculator for the timber in a standing tree.
import widgets/dialog
import widgets/toasts
import ./presses
import ./views/answer { Answer }
import ./views/cut { Cut }
import ./views/doubt { Cases, ErrorForm }
import ./views/handles
import ./views/method { Method }
import ./views/mill_order { MillOrder }
import ./views/readings { Readings }
import ./views/scene { Scene }
import ./views/tally_entry { CorrectionNotice }
import ./views/tally_sheet { TallySheet }
import ./views/toolbar { Toolbar }
import ./views/unread { UnreadNotices }

view Page() {
  <main on.mount={presses.drop_extra_presses()} on.keydown.escape={handles.abandon()}>
    <header>
      <hgroup>
        <h1>"Timber in a Standing Tree"</h1>
        <p>"Two angles, a distance and a girth, turned into whole logs."</p>
      </hgroup>
      <Toolbar/>
    </header>
    <section aria-labelledby="sight">
      <h2 id="sight">"Sight the tree"</h2>
      <Readings/>
      <div class="result"><UnreadNotices/><CorrectionNotice/><Answer/><Scene/></div>
    </section>
    <section aria-labelledby="cut">
      <h2 id="cut">"Cut it for the mill"</h2>
      <MillOrder/>
      <div class="result"><Cut/></div>
    </section>
    <section aria-labelledby="doubt">
      <h2 id="doubt">"Doubt the angles"</h2>
      <ErrorForm/>
      <div class="result"><Cases/></div>
    </section>
    <section class="full" aria-labelledby="stand">
      <h2 id="stand">"Tally the stand"</h2>
      <TallySheet/>
    </section>
    <Method/>
    <dialog.ConfirmDialog/>
    <toasts.ToastList/>
  </main>
}
