// Who may see and do what. Queries and mutations ask here, and don't test the user themselves.
import server/backend { User }
import ./roles { Role }

// The lawyer and the admins are the staff, who keep the calendar.
pub fn is_staff(user: User) -> Bool { user.role >= Role.lawyer.rank() }
