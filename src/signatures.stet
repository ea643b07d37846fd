// Matches a call's keywords to the parameters of its function.
import ./syntax { Call, Expr, Function }

pub data Signature { name: Text, parameters: List<Text> }

pub fn Signature.of_function(function: Function) -> Signature {
  Signature { name: function.name, parameters: function.parameters }
}

// A function that takes no keywords here is given no parameters.
pub fn Signature.of_library(name: Str) -> Signature {
  parameters: List<Text> = match name {
    "enumerate" | "sum" => ["iterable", "start"]
    "round" => ["number", "ndigits"]
    "random.choice" => ["seq"]
    "random.choices" => ["population", "weights", "cum_weights", "k"]
    "random.randint" | "random.uniform" => ["a", "b"]
    "random.randrange" => ["start", "stop", "step"]
    else => []
  }

  Signature { name, parameters }
}

// An argument by keyword and the parameter that it's for, or else what can't be followed.
pub type Keyword = matched(Int, Expr) | refused(Text)

// Returns them as they're written, which is the order that Python works them out in.
pub fn Signature.keywords_of(self, call: Call) -> List<Keyword> {
  call.keywords.map(((keyword, argument)) => match @parameters.find(keyword) {
    some(at) if at >= call.arguments.size => Keyword.matched(at, argument)
    some(_) => :refused("two values for `{keyword}`")
    none => :refused("the argument `{keyword}` to `{@name}`")
  })
}
