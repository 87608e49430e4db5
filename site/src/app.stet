// The page: the restaurant, with its controls below and a panel beside it.
import widgets/toasts
import widgets/tooltips
import ./page/guide { Guide }
import ./page/panel { Panel }
import ./page/stage { Stage }
import ./page/toolbar { Toolbar }

view Page() {
  <main class="dark" on.keydown={guide.press_key(event)}>
    <Stage/><Toolbar/><Panel/><Guide/><tooltips.Tooltips/><toasts.ToastList/>
  </main>
}
