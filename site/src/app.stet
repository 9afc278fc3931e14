import ./views/stage { Stage }

view Page() {
  <main><Stage/></main>
}
