import widgets/tooltips

import ./views/compare { Compare }

view Page() {
  <div class="page">
    <header class="row">
      <hgroup>
        <h1>"Filings to Comparable Quarters"</h1>
        <p>"Any year end, any scale, and the arithmetic behind every figure."</p>
      </hgroup>
    </header>
    <main><Compare/></main>
    <tooltips.Tooltips/>
  </div>
}
