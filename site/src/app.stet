import router
import widgets/dialog
import widgets/tabs
import widgets/toasts
import widgets/tooltips
import ./rules/deal { Number }
import ./rules/link
import ./state/dealer { NoRigging, Rigging }
import ./state/drafting
import ./state/keys
import ./state/session
import ./state/stage
import ./views/acts { ActTabs }
import ./views/cook_notice { CookNotice }
import ./views/draft_board { DraftBoard }
import ./views/draft_controls { DraftControls }
import ./views/ending { Ending }
import ./views/game_link { BrowserCopier, Copier, GameLink }
import ./views/help { Introduction, Legend }
import ./views/masthead { Masthead }
import ./views/model_panel { ModelPanel }
import ./views/release
import ./views/replay_board { ReplayBoard }
import ./views/replay_controls { ReplayControls }

with Rigging = NoRigging {}, Copier = BrowserCopier {}

// The real mouse never goes unless the player has been asked, and has said yes.
claim before session.risk_mouse(_) { dialog.confirm returned true }

// And it goes by the very routes that the question was about.
claim before session.risk_mouse(routes) { release.agrees_to(routes) returned true }

// A link is only told that the player said yes if that was the answer to a question.
claim before link.take_up(has_yes: has_yes) { not has_yes or dialog.confirm returned true }

// The address always names the kitchen, so that it can be shared, and Back returns to the last one.
task follow_address {
  restart on router.url

  (kitchen, code) = (session.number_in_address(), session.code_in_address())
  if kitchen is some(number) { visit(number) }
  if code is some(text) { game_link.follow_link(text) }
  if kitchen is none or code is not none { router.replace("?kitchen={session.number}") }
}

fn visit(kitchen: Number) {
  if kitchen == session.number { return session.note_visit() }
  session.enter(kitchen)
  drafting.resume()
  stage.open_usual_act()
}

view Page() {
  <div class="page" class.cooks={session.terms == :cooks} on.keydown={keys.press(event)}>
    <Masthead/>
    <main>
      <section class="stage" aria-label="The kitchen">
        <ActTabs/>
        <tabs.Panel id="acts" class="stage"><Stage key={session.number}/></tabs.Panel>
      </section>
      <aside>
        if stage.answer is some(answer) and session.game.outcome() is some(outcome) {
          <Ending outcome={outcome} answer={answer}/>
        } else if session.game.rehearsals.is_empty() {
          <Introduction/>
        }
        if not session.game.rehearsals.is_empty() { <GameLink key={session.number}/> }
        <ModelPanel/>
        <Legend/>
      </aside>
    </main>
    <tooltips.Tooltips/>
    <dialog.ConfirmDialog/>
    <toasts.ToastList/>
  </div>
}

view Stage() {
  if session.terms == :cooks { <CookNotice/> }
  if stage.reel is some(reel) {
    <ReplayBoard key={stage.act} reel={reel} step={stage.step}/>
    <ReplayControls reel={reel} step={stage.step}/>
  } else {
    <DraftBoard key={stage.act}/>
    <DraftControls/>
  }
}
