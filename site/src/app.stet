import ./views/outline_pane { OutlinePane }

view Page() {
  <div class="desk">
    <main><OutlinePane/></main>
  </div>
}
