import ./views/stages { Stages }
import ./views/workbench { Workbench }

view Page() {
  <div class="app">
    <header class="masthead">
      <hgroup>
        <h1>"Supra"</h1>
        <p>"Move the passages. The citations keep up."</p>
      </hgroup>
    </header>
    <Stages/>
    <main><Workbench/></main>
  </div>
}
