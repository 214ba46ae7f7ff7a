// The routes for accounts.
import json { Json }
import server/http { Created, Reply, Request, Response, Staff }
import server/verbs { Verbs }
import ./names { Name }
import ./state { database, Role, User }

pub fn add_routes(edit router: http.Router<Text>) { router.write("POST /users", create) }

data UserFields is Json { name: Name, roles: List<Role> }
data UserReply is Json { id: Text, name: Text, roles: List<Role> }

fn UserFields.user(self) -> User {
  User { name: @name, roles: Role.all.filter(role => @roles.has(role)) }
}

fn reply(id: Str, user: User) -> UserReply { UserReply { id, name: user.name, roles: user.roles } }

fn create(admin: Staff<Text>, request: Request, fields: UserFields) -> Response {
  id = names.new_id()
  database.write(request, admin, (state, _) => {
    user = fields.user()
    state.users.insert(id, user)
    Created(reply(id, user)).respond()
  })
}
