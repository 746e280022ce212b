import widgets/toasts
import widgets/tooltips
import ./views/desk { Desk }

view Page() {
  <Desk/>
  <toasts.ToastList/>
  <tooltips.Tooltips/>
}
