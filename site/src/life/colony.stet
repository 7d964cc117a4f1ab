// A founder and all of its descendants, living, dead and at sea. An animal's id is its place in the
// list.
import json { Json }
import ./animal { Animal, Conditions, has_only_left }
import ./founders { Founder, genes_of }
import ./genes { Genes }
import ./laws {
  all_accounted_for, all_bud_lawfully, all_explained_by, all_live_lawfully, all_stay,
  all_swim_off_lawfully, leaves_the_floor_lawfully, given_by, is_accounted_for, is_explained_by,
  is_lawful_bud, is_lawful_tick, is_living, polyps_wait, returns_of,
}

// The tank has room for this many living animals.
pub const capacity = 16

pub type Colony { pub readonly animals: List<Animal>, pub readonly age: Size = 0 }
  claim @animals.size > 0
  claim @animals.count(animal => animal.is_alive()) <= capacity
  // Every bud has exactly its parent's genes, and so the founder's.
  claim every id in 1..@animals.size { @animals[id].parent is some(parent) and parent < id }
  claim every id in 0..@animals.size { @animals[id].genes == @animals[0].genes }
  // A living animal's age is all the time since its birth, however often it has grown young.
  claim every id in 0..@animals.size {
    if @animals[id].is_alive() { @animals[id].born + @animals[id].age == @age }
  }

pub Colony is Json

pub fn Colony.new(genes: Genes) -> Colony {
  claim result.animals.size == 1 and result.animals[0].genes == genes
  claim result.animals[0].stage == :larva

  Colony { animals: [Animal.larva(genes)] }
}

// A save doesn't name its founder, but every animal in it has the founder's genes.
pub fn Colony.founder(self) -> Founder? {
  claim every founder: Founder {
    (result == founder) == (genes_of(founder) == @animals[0].genes)
  }

  Founder.all.first_where(founder => genes_of(founder) == @animals[0].genes)
}

pub fn Colony.living(self) -> Size { @animals.count(animal => animal.is_alive()) }

pub fn Colony.has_room(self) -> Bool { @living() < capacity }

pub fn Colony.returns(self) -> Int { @animals.sum(animal => animal.returns()) }

pub fn Colony.at_sea(self) -> Size {
  // Every animal that was ever born is exactly one of living, dead or at sea.
  claim @living() + @animals.count(animal => animal.reserves == 0) + result == @animals.size

  @animals.count(animal => animal.is_at_sea)
}

pub fn Colony.points(self) -> Int {
  claim result == @animals.sum(animal => if animal.is_at_sea { returns_of(animal) } else { 0 })

  @animals.sum(animal => if animal.is_at_sea { animal.returns() } else { 0 })
}

// The last living animal can't be sent.
pub fn Colony.send_to_sea(edit self, id: Size) {
  proved require id < @animals.size and @animals[id].is_fit_for_sea() and @living() > 1
  claim @age == old @age and @animals.size == old @animals.size
  claim has_only_left((old @animals)[id], @animals[id])
  claim every other in 0..@animals.size {
    if other != id { identical(@animals[other], (old @animals)[other]) }
  }

  claim @living() == old @living() - 1

  @animals[id].go_to_sea()
}

// `conditions` has an item for each animal.
pub fn Colony.pass_tick(edit self, conditions: [Conditions]) {
  require conditions.size == @animals.size
  claim all_live_lawfully(old self, self)
  claim all_bud_lawfully(old self, self)
  claim all_stay(old self, self)
  claim all_accounted_for(old self, self, conditions)
  claim all_explained_by(conditions, old self, self)
  claim all_swim_off_lawfully(conditions, old self, self)
  claim if conditions.all(it => not it.is_fit_for_swimmers) { polyps_wait(old self, self) }

  var room = capacity - @living()
  var buds = List<Animal>()
  @age += 1
  for id in 0..@animals.size {
    invariant room >= 0 and @animals.count(it => it.is_alive()) + buds.size + room <= capacity
    invariant every done in 0..id { is_lawful_tick((old @animals)[done], @animals[done]) }
    invariant every done in 0..id { @animals[done].is_at_sea == (old @animals)[done].is_at_sea }
    invariant every done in 0..id {
      gain = conditions[done].food - conditions[done].drain
      is_accounted_for((old @animals)[done], @animals[done], gain, given_by(done, buds))
        and is_explained_by(conditions[done], (old @animals)[done], @animals[done])
    }

    invariant old @living() + buds.size + room == capacity
    invariant every done in 0..id {
      (is_told, is_mild) = (conditions[done].is_told_to_swim, conditions[done].is_fit_for_swimmers)
      leaves_the_floor_lawfully((old @animals)[done], @animals[done], is_told, is_mild, room == 0)
    }

    invariant every rest in id..@animals.size { given_by(rest, buds) == 0 }
    invariant every rest in id..@animals.size { identical(@animals[rest], (old @animals)[rest]) }
    invariant every bud in buds {
      bud.born == @age
        and bud.parent is some(parent)
        and parent < id
        and not conditions[parent].is_told_to_swim
        and is_lawful_bud(bud, (old @animals)[parent], @animals[parent])
    }

    edit animal = @animals[id]
    animal.pass_tick(conditions[id], has_room: room > 0)
    may_bud = room > 0 and conditions[id].is_fit_for_swimmers
    if may_bud and animal.release_bud(id, @age) is some(bud) {
      buds.push(bud)
      room -= 1
    }
  }

  @animals.append(buds)
}
