expect apply(:floor_divide, :integer(-7), :integer(2)) == :integer(-4)
expect apply(:modulo, :integer(7), :integer(-2)) == :integer(-1)
expect apply(:divide, :integer(1), :integer(4)) == Value.of_float(0.25)
expect apply(:add, :boolean(true), :boolean(true)) == :integer(2)
expect apply(:add, Value.of_float(0.1), Value.of_float(0.2)) == Value.of_float(0.30000000000000004)
expect apply(:multiply, Value.of_items(:list, [:nothing]), :integer(3)).size() == 3
expect apply(:modulo, :integer(1), :integer(0)) fails raised("ZeroDivisionError")
expect apply(:power, :integer(2), :integer(63)) fails too_large()
expect holds(:equal, :integer(1), :boolean(true)) and not holds(:same, :integer(1), :boolean(true))

test "no pair of ints makes an operator panic" (operator: Operator, a: Int, b: Int) {
  answer = apply(operator, :integer(a), :integer(b)) catch _ { return }
  expect answer.is_number()
}
