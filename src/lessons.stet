// The course. Each lesson doubles the tray, and so adds one mask.
import random
import ./coach
import ./conversation { Conversation, Stopped }
import ./quiz { Role }
import ./secrets
import ./tray { CoinCount, Tray }
import ./trick { Number }
import ./working

pub type Lesson = Int where 1 <= it <= 6

// The example is the working for passing `secret` on a tray with these `heads`.
data Page { coins: CoinCount, text: Str, heads: u64, secret: Number } where secret < coins

const pages: [Page; 6] = [
  Page { coins: 2, text: two_coins, heads: 0b10, secret: 1 },
  Page { coins: 4, text: four_coins, heads: 0b0110, secret: 1 },
  Page { coins: 8, text: eight_coins, heads: 0x2c, secret: 6 },
  Page { coins: 16, text: sixteen_coins, heads: 0x842d, secret: 11 },
  Page { coins: 32, text: thirty_two_coins, heads: 0x1249_842d, secret: 21 },
  Page { coins: 64, text: sixty_four_coins, heads: 0x9e37_79b9_7f4a_7c15, secret: 34 },
]

const two_coins = """
  The audience lays out a tray of coins, and whispers a secret to you. You turn
  over one coin. Your partner walks in, and names the secret from the tray.

  Start with two coins, 0 and 1. A mask is a set of coins to look at, and here
  there's only mask 1, which covers coin 1. If it has an odd count of heads, the
  tray spells 1. If not, it spells 0. That's the number of the secret.

  If the tray spells the wrong secret, turn coin 1. If it already spells the
  right one, you still have to turn a coin. Turn coin 0, which no mask covers.
  """

const four_coins = """
  Now there are two masks. Mask 1 covers coins 1 and 3, and mask 2 covers coins
  2 and 3. To read the tray, add up the masks that have an odd count of heads.

  A coin's number is the sum of the masks that cover it, and turning it changes
  just those masks between odd and even. So write the tray's number and the
  secret's as sums of masks, and add up the masks that are in one and not in the
  other. That's called exclusive or, and it gives the coin to turn.
  """

const eight_coins = """
  A whole row has three masks, which you'll use on every tray from here on.

    mask 1   every other column     1 3 5 7
    mask 2   every other pair       2 3 6 7
    mask 4   the right half         4 5 6 7

  They spell the secret's animal. The animals go from A to H.
  """

const sixteen_coins = """
  The tray has a second row, which starts at coin 8. Masks 1, 2 and 4 now run
  down both rows, and the new mask 8 covers the whole of the second row.

  The columns spell the secret's animal, and the rows spell its color.
  """

const thirty_two_coins = """
  The rows follow the same pattern as the columns. Mask 8 covers every other
  row, and the new mask 16 covers the lower pair.

  Only odd or even matters, so when you perform, you can pair off the heads and
  see whether one is left over.
  """

const sixty_four_coins = """
  This is the full trick. The rows have three masks, just as the columns do.

    mask 8    every other row       8 24 40 56
    mask 16   every other pair     16 24 48 56
    mask 32   the lower half       32 40 48 56

  The colors go from black through the rainbow to white. To check a reading, go
  coin by coin, and combine the numbers of all the heads by exclusive or. That
  always gives the same answer as the masks.
  """

// What a learner has to get right to pass a lesson, in order.
data Drill { role: Role, is_guided: Bool }

const drills: [Drill; 4] = [
  Drill { role: :read, is_guided: true },
  Drill { role: :turn, is_guided: true },
  Drill { role: :read, is_guided: false },
  Drill { role: :turn, is_guided: false },
]

pub fn run(first: Lesson, seed: u64) {
  var conversation = Conversation(), rng = random.new(seed)
  Console.print(coach.instructions)
  for lesson in first..=pages.size {
    page = pages[lesson - 1]
    Console.print("\n== Lesson {lesson} of {pages.size}: {page.coins} coins ==\n")
    {
      teach(edit conversation, page)
      drill(edit conversation, edit rng, page.coins)
    } catch Stopped(_) {
      Console.print("\nTo carry on from here, run: onecoin learn --lesson {lesson}")
      return
    }

    Console.print("\nYou've passed lesson {lesson}.")
  }

  Console.print("You're ready for an audience. To stay sharp, run: onecoin practice")
}

fn teach(edit conversation: Conversation, page: Page) {
  Console.print("{page.text}\n\nThe secrets are:\n\n{secrets.chart(page.coins)}")
  conversation.pause("Press Enter for an example.")

  Console.print("\n{working.of_turning(Tray(page.coins, page.heads), page.secret)}")
  conversation.pause("Press Enter to try it yourself.")
}

fn drill(edit conversation: Conversation, edit rng: random.Rng, coins: CoinCount) {
  // A learner who has just been shown a tray's answers can't pass by copying them.
  claim before coach.play(_, round, _) {
    if last coach.play(_, missed, _) returned :missed { round.tray != missed.tray }
  }

  for index, next in drills {
    var round = quiz.deal(edit rng, next.role, coins)
    loop {
      Console.print("\nDrill {index + 1} of {drills.size}")
      match coach.play(edit conversation, round, next.is_guided) {
        :right => break
        :missed => Console.print("\nTry that again on a new tray.")
      }

      round = quiz.deal_again(edit rng, round)
    }
  }
}
