// What the screens share.
import avatar { Avatar }
import icons { Icon }
import messages { translate }
import router
import widgets/dialog
import widgets/menus
import ../../src/account
import ./sign_in { SignInAgain }
import ./wording

// Goes around every screen.
pub view Layout(children: view()) {
  <title>{translate("Temple Days")}</title>
  if Server.session_ended { <SignInAgain/> }

  // An invisible screen keeps its typing and its scroll position.
  <div class.signed-out={Server.session_ended}>children()</div>

  // The last title wins, and the screen's may be private.
  if Server.session_ended { <title>{translate("Sign in again")}</title> }
}

// Goes around the screens that a visitor may see.
pub view Porch(children: view()) in Layout { <main class="flow narrow">children()</main> }

// Goes around the screens that need an account.
pub view Shell(children: view()) in Layout {
  live name = await Server.account.my_name()
  live is_staff = await Server.account.is_staff()

  task live { await Server.follow_changes() }

  <div class="shell side">
    <header>
      <a class="brand" href="/"><Icon name={icons.moon_star}/>{translate("Temple Days")}</a>
      <nav aria-label={translate("Main")}>
        <NavLink section=""><Icon name={icons.sunrise}/>{translate("Coming up")}</NavLink>
        <NavLink section="calendar">
          <Icon name={icons.calendar_days}/>{translate("Calendar")}
        </NavLink>
        <NavLink section="observances"><Icon name={icons.bell}/>{translate("Observances")}</NavLink>
        <NavLink section="ancestors"><Icon name={icons.flame}/>{translate("Ancestors")}</NavLink>
        <NavLink section="household"><Icon name={icons.house}/>{translate("Household")}</NavLink>
        <NavLink section="years" class="wide-only">
          <Icon name={icons.table_2}/>{translate("Month table")}
        </NavLink>
        if @is_staff {
          <NavLink section="notices" class="wide-only">
            <Icon name={icons.megaphone}/>{translate("Notices")}
          </NavLink>
          <NavLink section="people" class="wide-only">
            <Icon name={icons.users}/>{translate("People")}
          </NavLink>
        }
      </nav>
      <div class="row"><AccountMenu name={@name} is_staff={@is_staff}/></div>
    </header>
    <main class="flow">children()</main>
  </div>
  <dialog.ConfirmDialog/>
}

// Goes around the staff's screens, so that nobody else fills in a form that would be refused.
pub view Office(children: view()) in Shell {
  live is_staff = await Server.account.is_staff()

  if @is_staff {
    children()
  } else {
    <Heading title={translate("Only the temple's staff can do this.")}/>
  }
}

view NavLink(section: Str, children: view(), ...a) {
  live address: Href = if section.is_empty() { "/" } else { "/{section}" }
  live is_current = (router.segments().first() else "") == section

  <a href={@address} aria-current={if @is_current { "page" }} ...>
    children()
  </a>
}

// A phone's bar has no room for the office's screens, so they're listed here too.
view AccountMenu(name: Str, is_staff: Bool) {
  <menus.Menu aria-label={translate("Menu")} class="ghost account-menu">
    view label() {
      <Avatar name={name}/><span>{name}</span><Icon name={icons.chevrons_up_down}/>
    }
    <menus.MenuLink href="/years">{translate("Month table")}</menus.MenuLink>
    if is_staff {
      <menus.MenuLink href="/notices">{translate("Notices")}</menus.MenuLink>
      <menus.MenuLink href="/people">{translate("People")}</menus.MenuLink>
    }
    <menus.MenuLink href="/account">{translate("Your account")}</menus.MenuLink>
    (tag, language) = wording.other_language()
    <menus.MenuLink href="?lang={tag}">{language}</menus.MenuLink>
    <menus.MenuItem on.click={Server.sign_out("/")}>{translate("Sign out")}</menus.MenuItem>
  </menus.Menu>
}

// A screen's title and what it's for, followed by its buttons. The browser's history keeps the
// title after a sign-out, so if that's private, pass `in_history` for it to keep instead.
pub view Heading(
  title: Str,
  about: Str = "",
  in_history: Str? = none,
  children: view() = view() {},
) {
  <title>{in_history else title}</title>
  <header>
    <hgroup>
      <h1>{title}</h1>
      if not about.is_empty() { <p>{about}</p> }
    </hgroup>
    children()
  </header>
}

// An input and its label. If what's typed is refused, Stet puts the reason after the label, inside
// the div.
pub view Field(label: Str, ...input) {<div><label>{label} <input .../></label></div>}

pub view DeleteButton(name: Str, warning: Str = "", on.confirm) {
  <button
    aria-label={wording.delete_label(name)}
    on.click={
      question = wording.delete_question(name)
      if await dialog.confirm(
        question,
        warning,
        accept: translate("Yes, delete it"),
        is_destructive: true,
      ) {
        await on.confirm()
      }
    }
  >
    {translate("Delete")}
  </button>
}

// Save submits the form that this is in. Cancel resets it, so that it keeps no draft, and then
// calls `on.cancel`.
pub view SaveOrCancel(on.cancel) {
  <footer>
    <button class="primary">{translate("Save")}</button>
    <button
      type="button"
      on.click={
        form.reset()
        on.cancel()
      }
    >
      {translate("Cancel")}
    </button>
  </footer>
}
