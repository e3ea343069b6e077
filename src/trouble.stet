// Why a file can't be used, in words for the user.
import io

pub data Trouble { message: Text }

pub fn Trouble.of(error: io.Error) -> Trouble { Trouble { message: error.unquoted() } }
