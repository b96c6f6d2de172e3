// Each way that a run can fail holds the message for the user.
pub type Failure = bad_survey(Text) | bad_options(Text) | write_failed(Text) | too_rare(Text)
