// A plain model of who may change whose account, written from NOTES.md and README.md. It shares no
// code with the server, and scenes/accounts.tests compares the two. Each action returns what the
// server should answer: a status, an error's code, or "ok".

pub type Login = olive | nora | rita | ann

// From the lowest to the highest.
pub type Role = host | reception | admin | owner

// `invited_by` is who made a code for this account that hasn't been used or ended.
pub data Account {
  role: Role,
  is_dismissed: Bool = false,
  has_password: Bool = true,
  invited_by: Login? = none,
}

pub fn Account.can_log_in(self) -> Bool { @has_password and not @is_dismissed }

// It has an account for each Login, in that order.
pub data Model {
  accounts: List<Account> = [
    Account { role: :owner },
    Account { role: :owner },
    Account { role: :admin },
    Account { role: :host },
  ],
  named: Login? = :olive,
}

pub fn Model.account(self, login: Login) -> Account { @accounts[Int(login)] }

pub fn Model.restart(edit self, admin_name: Login) {
  account = @account(admin_name)
  @named = if account.role is :owner and not account.is_dismissed { admin_name } else { none }
}

fn Model.may_change(self, caller: Login, target: Login) -> Bool {
  if @account(caller).is_dismissed { return false }
  match @account(target).role {
    :host | :reception => @account(caller).role is :admin | :owner
    :admin => @account(caller).role is :owner
    :owner => @named == caller and target != caller
  }
}

fn Model.refusal(self, caller: Login, target: Login) -> Text? {
  if not @account(caller).can_log_in() { return "401" }
  if @may_change(caller, target) { none } else { "403" }
}

pub fn Model.dismiss(edit self, caller: Login, target: Login) -> Text {
  if @refusal(caller, target) is some(refusal) { return refusal }
  @accounts[Int(target)].is_dismissed = true
  @accounts[Int(target)].invited_by = none
  "ok"
}

pub fn Model.reinstate(edit self, caller: Login, target: Login) -> Text {
  if @refusal(caller, target) is some(refusal) { return refusal }
  @accounts[Int(target)].is_dismissed = false
  "ok"
}

pub fn Model.set_role(edit self, caller: Login, target: Login, role: Role) -> Text {
  if @refusal(caller, target) is some(refusal) { return refusal }
  if Int(role) > Int(@account(caller).role) { return "403" }
  @accounts[Int(target)].role = role
  "ok"
}

pub fn Model.invite_again(edit self, caller: Login, target: Login) -> Text {
  if @refusal(caller, target) is some(refusal) { return refusal }
  if @account(target).is_dismissed { return "dismissed" }
  @accounts[Int(target)].has_password = false
  @accounts[Int(target)].invited_by = caller
  "ok"
}

// With the latest code that was made for them.
pub fn Model.join(edit self, login: Login) -> Text {
  maker = @account(login).invited_by else return "bad_code"
  if not @may_change(maker, login) { return "bad_code" }
  @accounts[Int(login)].has_password = true
  @accounts[Int(login)].invited_by = none
  "ok"
}
