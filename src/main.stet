// call-draw: draws a fair sample of finished calls for team leaders to review.

fn main() -> u8 { 0 }
