// Logging in, and the accounts that an admin keeps. Nobody can sign up, since the network's plans
// aren't public.
import error
import json { Json }
import server/account
import server/http { Anyone, Created, NoLimit, Reply, Request, Response, SignedIn, Staff }
import server/members
import server/saved_state { Tx }
import server/verbs { Verbs }
import ./roles { Role }
import ./state { database, State }
import ./views { PageRequest }

pub fn add_routes(edit router: http.Router<Text>) {
  router.write("POST /logout", log_out)
  router.read("GET /members", list)
  router.write("DELETE /members/:id", remove)

  // These hash a password, so they get a longer time limit.
  router.with(members.slow, group => {
    group.write("POST /login", log_in)
    group.write("PUT /password", change_password)
    group.write("POST /members", add)
  })
}

// server/members limits the rate of this itself.
fn log_in(_: Anyone<NoLimit>, request: Request) -> Response {
  members.log_in_by_name(request, database)
}

fn log_out(caller: SignedIn<Text>, request: Request) -> Response {
  members.log_out(request, caller, database)
}

data PasswordChange is Json { old_password: account.Password, new_password: account.Password }

// This ends the caller's sessions, and responds with a new token.
fn change_password(caller: SignedIn<Text>, request: Request, change: PasswordChange) -> Response {
  members.new_password(
    request,
    caller,
    change.old_password,
    change.new_password,
    database,
    (_, member) => http.json_of(200, view_of(member)),
  )
}

data MemberView is Json { id: Text, name: Text, role: Role }

fn view_of(member: members.Member) -> MemberView {
  role = Role.all.first_where(role => role.level == member.role) else panic("an unknown role")
  MemberView { id: member.id, name: member.name, role }
}

data MemberPage is Json { members: List<MemberView>, next: Text? }

fn list(_: Staff<Text>, wanted: PageRequest) -> MemberPage {
  page = database.members().list(wanted.from, wanted.limit)
  MemberPage { members: page.items.map(member => view_of(member)), next: page.next }
}

// Admins come only from the server's settings, or one could add another and so remove the newest.
table NewRole | role: Role {
  crew        | :crew
  records     | :records
}

data NewMember is Json { name: Text, password: Text, role: NewRole }

fn add(admin: Staff<Text>, request: Request, new: NewMember) -> Response {
  role = new.role.role
  password = members.hash_password(new.password, database)
  database.write(request, admin, (_, tx) => {
    id = members.add_account(edit tx, new.name, password, database).id
    members.set_role(edit tx, id, role.level, members.as_staff(admin), database)
    Created(MemberView { id, name: new.name, role }).respond()
  })
}

fn remove(admin: Staff<Text>, request: Request, id: Str) -> Response {
  database.write(request, admin, (state, tx) => {
    remove_member(state, edit tx, id)
    http.empty(204)
  })
}

pub fn remove_member(state: State, edit tx: Tx, id: Text) {
  // Only an admin removes anyone, and the newest admin is never removed.
  claim before members.remove_account(_, removed, _, _) {
    is_admin(old tx, (old tx).user_id)
      and if is_admin(old tx, removed) {
        any later: Text {
          is_admin(old tx, later) and state.seniority.is_earlier(removed, later)
        }
      }
  }

  is_outranked = is_admin(tx, id) and not state.seniority.is_earlier(id, tx.user_id)
  if is_outranked or not is_admin(tx, tx.user_id) { fail error.forbidden(code: "outranked") }

  // `members.as_staff` wouldn't let one admin remove another.
  members.remove_account(edit tx, id, members.allowed_by_app(), database)
}

fn is_admin(tx: Tx, id: Str) -> Bool { tx.members.get(id)?.role == Role.admin.level }
