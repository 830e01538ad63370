import icons { Icon }

// The children are the words under the title.
pub view DialogHeader(title: Str, children: view(), on.close) {
  <header>
    <hgroup><h2>{title}</h2><p>children()</p></hgroup>
    <button class="ghost icon" aria-label="Close" on.click={on.close()}>
      <Icon name={icons.x}/>
    </button>
  </header>
}
