import ./views/play { Play }

view Page() {
  <div class="dark"><Play/></div>
}
