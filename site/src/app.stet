import ./views/commentary { Commentary }
import ./views/stage { Stage }

view Page() {
  <main><Stage/><Commentary/></main>
}
