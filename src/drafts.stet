// The routes by which a student puts a deposit together.
import json { Json }
import server/http { Created, Reply, Request, Response, SignedIn }
import server/verbs { Verbs }
import ./deposit { Deposit, Label }
import ./state { database }

pub fn add_routes(edit router: http.Router<Text>) { router.write("POST /deposits", create) }

data NewDeposit is Json { title: Label, author: Label }
data DepositView is Json { id: Text, title: Text, author: Text }

fn create(caller: SignedIn<Text>, request: Request, new: NewDeposit) -> Response {
  database.write(request, caller, (state, tx) => {
    id = tx.new_id()
    state.deposits.insert(id, Deposit { owner: tx.user_id, title: new.title, author: new.author })
    Created(DepositView { id, title: new.title, author: new.author }).respond()
  })
}
