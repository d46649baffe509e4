// A change that can't be made, and a sentence that tells the jeweler why.
pub data Refusal { reason: Text }
