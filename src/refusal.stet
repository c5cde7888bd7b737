// Why an option's value can't be used, for the options that we read ourselves.
pub data Refusal { reason: Text }
