import widgets/toasts
import ./views/columns { Columns }

view Page() {
  <div class="page">
    <header class="masthead">
      <h1><img src="/icon.svg" alt=""/>"Flower Freshness Board"</h1>
    </header>
    <main><Columns/></main>
    <toasts.ToastList/>
  </div>
}
