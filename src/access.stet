// Who may do what. Handlers ask these functions, and don't test the caller themselves.
import error
import server/members
import server/saved_state { Tx }
import ./roles { Role }

// Who is asking. The fields are private, so that handlers can't test a role themselves.
pub check Viewer { id: Text, role: Role }

// Who a change is for. Use this inside a change, so that a proof of the rules knows it too.
pub fn writer_for(tx: Tx) -> Viewer {
  claim result.id == tx.user_id and result.role.level == tx.role

  Viewer { id: tx.user_id, role: Role.of_level(tx.role) }
}

pub fn Viewer.require_manager(self) {
  if @role is not :manager { fail error.forbidden(code: "not_allowed") }
}

// A manager may disable or enable any account but their own, so that there's always one left.
pub fn Viewer.permit_disabling(self, account_id: Str) -> members.Permission {
  @require_manager()
  if account_id == @id {
    fail error.forbidden("Ask another manager.", code: "own_account")
  }

  members.allowed_by_app()
}
