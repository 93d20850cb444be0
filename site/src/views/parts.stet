// Small views that several others use.
import icons { Icon }
import widgets/dialog
import ../state/commands

pub view Stars(count: Int) {
  <span class="stars" role="img" aria-label="{count} of 3 stars">
    for star in 1..=3 {
      <span class.earned={star <= count}><Icon name={icons.star}/></span>
    }
  </span>
}

pub view Popup(title: Str, children: view()) {
  <dialog.Dialog class="popup" aria-label={title} on.close={commands.close_popup()}>
    <header>
      <h2>{title}</h2>
      <button class="ghost icon" aria-label="Close" on.click={commands.close_popup()}>
        <Icon name={icons.x}/>
      </button>
    </header>
    <div>children()</div>
  </dialog.Dialog>
}
