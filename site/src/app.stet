import widgets/toasts
import ./views/columns { Columns }
import ./views/destinations { Destinations }
import ./views/urgent { Urgent }

view Page() {
  <div class="page">
    <header class="masthead">
      <h1><img src="/icon.svg" alt=""/>"Flower Freshness Board"</h1>
    </header>
    <main class="screen">
      <Urgent/>
      <Destinations/>
      <Columns/>
    </main>
    <toasts.ToastList/>
  </div>
}
