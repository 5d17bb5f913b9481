import ./worksheet { work_out }

// The first release wrote this. It has a sale, a blocked invoice, that invoice again as stock, and
// another that was accepted as a lookalike.
const first_backup = `{"clients":[{"id":1,"shop":{"profile":{"name":"Shop","gstin":"29ABCPL1234F1Z0","home":"karnataka","first_month":"2026-12","opening_credit":{"interstate":0.00,"central":0.00,"state":5.00}},"months":[{"rules":{"order":{"steps":[{"credit":"interstate","tax":"interstate"},{"credit":"interstate","tax":"central"},{"credit":"interstate","tax":"state"},{"credit":"central","tax":"central"},{"credit":"central","tax":"interstate"},{"credit":"state","tax":"state"},{"credit":"state","tax":"interstate"}],"shares_to_save_cash":true},"rates":[0.00,0.25,3.00,5.00,18.00,40.00],"blocked":["vehicles","food","building","personal"],"needs_statement":true,"tolerance":1.00,"closing_month":10},"entries":[{"id":1,"kind":"sale","name":"Counter","number":"","date":"2026-12-04","value":1000.00,"rate":18.00,"tax":{"interstate":0.00,"central":90.00,"state":90.00},"gstin":"","category":"stock","is_in_statement":true,"against":"","accepted":[]},{"id":2,"kind":"purchase","name":"Kaveri","number":"K/1","date":"2026-12-04","value":1000.00,"rate":18.00,"tax":{"interstate":0.00,"central":90.00,"state":90.00},"gstin":"29AAGCB7383J1Z4","category":"vehicles","is_in_statement":true,"against":"","accepted":[]},{"id":3,"kind":"purchase","name":"Kaveri","number":"K/1","date":"2026-12-04","value":1000.00,"rate":18.00,"tax":{"interstate":0.00,"central":90.00,"state":90.00},"gstin":"29AAGCB7383J1Z4","category":"stock","is_in_statement":true,"against":"","accepted":[]},{"id":4,"kind":"purchase","name":"Kaveri","number":"K/2","date":"2026-12-04","value":1000.00,"rate":18.00,"tax":{"interstate":0.00,"central":90.00,"state":90.00},"gstin":"29AAGCB7383J1Z4","category":"stock","is_in_statement":true,"against":"","accepted":["lookalike"]}]}],"next_id":5}}],"next_id":2}`

test "the first release's backup opens, and is worked out by today's rules" {
  shops = read_backup(first_backup) else panic("it's a backup")
  lines = work_out(shops[0])[0].lines().sorted_by(line => line.entry.id)
  expect lines.map(line => line.outcome) == [:counted, :refused, :duplicate, :counted]
  expect lines[3].entry.accepted == [:lookalike]
  expect not shops[0].months[0].rules.order.in_whole_rupees
}
