import ./chart { Chart }

view Page() {
  <main>
    <section class="waters"><Chart/></section>
  </main>
}
