import icons { Icon }

pub view Masthead() {
  <header class="masthead dark">
    <h1><Icon name={icons.scale}/>"Client Families and Conflicts"</h1>
  </header>
}
