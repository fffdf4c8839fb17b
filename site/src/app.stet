import widgets/toasts
import ./views/shelves { Shelves }
import ./views/toolbar { Toolbar }

view Page() {
  <div class="page">
    <h1>"Bananas by Bicycle"</h1>
    <main class="morning">
      <div class="yard">
        <Shelves/>
        <Toolbar/>
      </div>
    </main>
    <toasts.ToastList/>
  </div>
}
