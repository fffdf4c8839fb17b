import widgets/dialog
import widgets/toasts
import ./views/masthead { Masthead }
import ./views/order_book { OrderBook }
import ./views/road { Road }
import ./views/shelves { Shelves }
import ./views/toolbar { Toolbar }

view Page() {
  <div class="page">
    <Masthead/>
    <main class="morning">
      <div class="yard">
        <Shelves/>
        <Road/>
        <Toolbar/>
      </div>
      <OrderBook/>
    </main>
    <dialog.ConfirmDialog/>
    <toasts.ToastList/>
  </div>
}
