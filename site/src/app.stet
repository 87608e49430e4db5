// The page: the restaurant, with a panel beside it.
import widgets/toasts
import ./page/panel { Panel }
import ./page/stage { Stage }

view Page() {
  <main class="dark"><Stage/><Panel/><toasts.ToastList/></main>
}
