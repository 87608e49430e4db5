// The page: the restaurant, with its controls below and a panel beside it.
import widgets/dialog
import widgets/toasts
import widgets/tooltips
import ./banquet { Banquet }
import ./gold { Ledger }
import ./page/guide { Guide }
import ./page/keys { KeyList }
import ./page/panel { Panel }
import ./page/question
import ./page/shield { Shielded }
import ./page/stage { Stage }
import ./page/timebar { Timebar }
import ./page/toolbar { Toolbar }

// A ledger changes only in an errand's turn, where the claims on `run_errand` cover it, or as a
// dessert is ordered.
claim never uses Ledger.update except [Banquet.run_errand]
claim never uses Ledger.divide except [Banquet.run_errand]
claim never uses Ledger.issue except [Banquet.run_errand]
claim never uses Ledger.hand_over except [Banquet.run_errand]
claim never uses Ledger.bring_home except [Banquet.run_errand]
claim never uses Ledger.send_out except [Banquet.order_dessert]

view Page() {
  <main class="dark" on.mount={question.watch_touches()} on.keydown={keys.press_on_page(event)}>
    <Stage/><Timebar/><Toolbar/><Panel/>
    <Shielded><Guide><KeyList/></Guide><dialog.ConfirmDialog/><toasts.ToastList/></Shielded>
    <tooltips.Tooltips/>
  </main>
}
