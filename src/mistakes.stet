// Why a draft is refused. Each of its readers fails with this, at the first mistake that it meets.
import ./ballot { Source }

pub data Mistake { line: Size, message: Text }

pub fn mistake(source: Source, message: Str) -> Mistake { Mistake { line: source.line, message } }
