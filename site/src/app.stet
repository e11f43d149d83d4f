import ./views/cloth { Cloth }

view Page() {
  <div class="studio light">
    <header class="masthead"><h1>"Elephants Across the Cotton"</h1></header>
    <main><Cloth/></main>
  </div>
}
