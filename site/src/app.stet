// A game in which mannequins are thrown into a shop window, and judged on how they land.
import ./views/commentary { Commentary }
import ./views/request { Request }
import ./views/stage { Stage }

view Page() {
  <main class="light">
    <header>
      <h1>"Mannequins " <i>"Before Opening"</i></h1>
    </header>
    <div class="shop">
      <section><Stage/><Commentary/></section>
      <Request/>
    </div>
  </main>
}
