// Why a command can't go on, in words for the user.
pub data Trouble { message: Text }
