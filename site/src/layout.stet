// What goes around the screens.
import avatar { Avatar }
import icons { Icon }
import router
import widgets/dialog
import widgets/menus
import widgets/toasts
import ../../src/account
import ./my_bag
import ./sign_in { SignInAgain }

// Goes around every screen.
pub view Layout(children: view()) {
  <title>"Nearest Stand"</title>
  if Server.session_ended { <SignInAgain/> }

  // An invisible screen keeps its typing and its scroll position.
  <div class.signed-out={Server.session_ended}>
    children()
    <dialog.ConfirmDialog/>
    <toasts.ToastList/>
  </div>

  // The last title wins, and the screen's may be private.
  if Server.session_ended { <title>"Sign in again"</title> }
}

// Goes around the forms that a visitor can see.
pub view Doorway(children: view()) {
  <div class="doorway">
    <aside>
      <p class="brand"><Icon name={icons.map_pin}/>"Nearest Stand"</p>
      <p class="slogan">"Order from your seat. Don't miss the game."</p>
      <p>"We find the closest stand that has everything, and they hold it until you get there."</p>
    </aside>
    <main class="stack">children()</main>
  </div>
}

pub view VisitorLayout(children: view()) in Layout { <Doorway>children()</Doorway> }

// Goes around the screens that need an account.
pub view Shell(children: view()) in Layout {
  live me = await Server.account.me()

  task live { await Server.follow_changes() }

  <div class="shell">
    <header>
      <a class="brand" href="/"><Icon name={icons.map_pin}/>"Nearest Stand"</a>
      <nav aria-label="Main">
        <a href="/" aria-current={page_if(router.segments().is_empty())}>
          <Icon name={icons.shirt}/>
          "Shop"
        </a>
        <a href="/bag" aria-current={page_if(is_under("bag"))}>
          <Icon name={icons.shopping_bag}/>
          if my_bag.item_count > 0 { "Bag ({my_bag.item_count})" } else { "Bag" }
        </a>
        <a href="/orders" aria-current={page_if(is_under("orders"))}>
          <Icon name={icons.ticket}/>
          "Orders"
        </a>
        if @me.is_worker {
          <a href="/counter" aria-current={page_if(is_under("counter"))}>
            <Icon name={icons.store}/>
            "Counter"
          </a>
          <a href="/till" aria-current={page_if(is_under("till"))}>
            <Icon name={icons.banknote}/>
            "Till"
          </a>
        }
        if @me.is_manager {
          <a href="/manage" aria-current={page_if(is_under("manage"))}>
            <Icon name={icons.sliders_horizontal}/>
            "Manage"
          </a>
        }
      </nav>
      <div class="row"><AccountMenu name={@me.name}/></div>
    </header>
    <main class="flow">children()</main>
  </div>
}

view AccountMenu(name: Str) {
  <menus.Menu class="ghost" aria-label="Your account">
    view label() {
      <Avatar name={name}/>
      <span class="wide-only">{name}</span>
    }
    <menus.MenuLink href="/account">"Change password"</menus.MenuLink>
    <menus.MenuItem on.click={Server.sign_out("/")}>"Sign out"</menus.MenuItem>
  </menus.Menu>
}

// Goes around the manager's screens.
pub view Office(children: view()) in Shell {
  live topic = router.segments().get(1) else "stands"

  <nav class="office" aria-label="Manage">
    <a href="/manage" aria-current={page_if(@topic == "stands")}>"Stadium"</a>
    <a href="/manage/products" aria-current={page_if(@topic == "products")}>"Products"</a>
    <a href="/manage/stock" aria-current={page_if(@topic == "stock")}>"Stock"</a>
    <a href="/manage/pickups" aria-current={page_if(@topic == "pickups")}>"Pickups"</a>
    <a href="/manage/sales" aria-current={page_if(@topic == "sales")}>"Sales"</a>
    <a href="/manage/people" aria-current={page_if(@topic == "people")}>"People"</a>
  </nav>
  children()
}

fn is_under(segment: Str) -> Bool { router.segments().first() == segment }

fn page_if(is_current: Bool) -> Literal? {
  if is_current { "page" } else { none }
}

// An input and its label. If what's typed is refused, Stet puts the reason after the label, inside
// the div.
pub view Field(label: Str, ...input) {<div><label>{label} <input .../></label></div>}

pub view FormButtons(label: Str, on.cancel) {
  <footer>
    <button type="button" on.click={on.cancel()}>"Cancel"</button>
    <button class="primary">{label}</button>
  </footer>
}
