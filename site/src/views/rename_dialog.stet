// Where a person renames a shop.
import browser
import icons { Icon }
import widgets/dialog
import ../rules/rename { Rename }
import ../rules/shop { Shop }
import ../spending

var subject: Shop? = none

// Another tab's edit or rename may remove the shop.
task close_on_edit {
  restart on spending.lake.purchases

  @subject = none
}

pub fn open_for(shop: Shop) { @subject = shop }

pub view RenameDialog() {
  if @subject is some(shop) {
    <dialog.Dialog class="rename" aria-label="Rename a shop" on.close={@subject = none}>
      <header>
        <h2>{shop.name}</h2>
        <button class="ghost icon" aria-label="Close" on.click={@subject = none}>
          <Icon name={icons.x}/>
        </button>
      </header>
      <RenameForm shop={shop} takes_focus={true} on.done={@subject = none}/>
    </dialog.Dialog>
  }
}

pub view RenameForm(shop: Shop, takes_focus: Bool = false, on.done) {
  var name = shop.name
  var refusal = ""

  fn submit() {
    rename = Rename(shop, @name) catch bad_name {
      @refusal = bad_name.reason
      return
    }

    spending.add_rename(rename)
    on.done()
  }

  <form on.submit={submit()}>
    <div class="field">
      <label>
        "New name for the shop"
        <input
          id="new-name"
          autocomplete="off"
          autofocus={takes_focus}
          aria-invalid={not @refusal.is_empty()}
          value={edit @name}
          on.focus={document.element("input#new-name").select()}
          on.input={@refusal = ""}
        />
      </label>
      <button>"Rename"</button>
    </div>
    if not @refusal.is_empty() { <p class="alert warning" role="alert">{@refusal}</p> }
    <small class="muted">
      "It's for all of this shop's purchases. Give it another shop's name to make the two one."
    </small>
  </form>
}
