// What the server saves, and the rules that it follows. Rows are held in memory, and each change is
// synced to a log on disk before the reply is sent.
import server/members
import server/saved_state
import server/store
import ../share/excavation { Site }
import ./roles { Role }

// A form shows the message that follows each `where`.
pub type UserName = Text
  where not it.is_blank() and it.char_count() <= 100, "Enter a name of up to 100 characters."

pub data Excavation { site: Site, opened: Moment }

pub type State {
  // By user id. Show these to others, and not email addresses.
  pub names: store.Table<Text, UserName> = store.Table(),
  pub sites: store.Table<Text, Excavation> = store.Table(),  // by site code
}

pub State is store.Tables

pub const database = saved_state.Database<State>.new()

// Users sign in with an email address that they've shown is theirs. Their session is in a cookie.
pub const store_options: saved_state.Options = saved_state.Options {
  members: members.Options {
    token_transport: :cookie,
    names: :confirmed_emails,
    // So that a city archaeologist who leaves can be removed by another.
    top_role: Role.archaeologist.rank(),
  },
}

pub State is saved_state.Stored {
  keeps_members = true
  keeps_jobs = true
  staff_role = Role.archaeologist.rank()  // The lowest rank for an export that takes `Staff`.

  // This runs after every change. If a rule is broken, nothing is saved.
  fn rules(before: State, after: State, edit tx: saved_state.Tx) {
    State { names, sites } = after
    is_archaeologist = tx.role >= Role.archaeologist.rank()

    only_own_name = names.all_changes(before.names, (member_id, _, _) => member_id == tx.user_id)
    tx.guard_rule(
      "only a city archaeologist can set someone else's name",
      only_own_name or is_archaeologist,
    )

    sites_are_theirs =
      sites.all_changes(before.sites, (_, _, site) => is_archaeologist and site is not none)
    kept_sites = tx.keeps_rule(
      "only a city archaeologist opens or renames an excavation, and none is removed",
      sites_are_theirs,
    )
    proved require kept_sites
  }
}
