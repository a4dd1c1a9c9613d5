# A search in a method is judged at each call on an object that's seen to be made, and reported once.
class Finder:
    def find(self, people):
        return bisect(people, day, key=date)  # unmet A B
    def check(self, people):
        return self.find(people)
def check(finder, people):
    finder.check(people)
def main():
    check(Finder(), sorted(load(), key=date))
    xs = sorted(load(), key=rank)  # A
    check(Finder(), xs)  # B
    Finder().find(load())

# It's judged alone too if it may be called on another object, even by code that has no search.
class Finder:
    def find(self, people):  # A
        return bisect(people, day, key=date)  # unknown A
Finder().find([])
def check(finder):
    finder.find(load())

# Or if it's passed around.
class Finder:
    def find(self, people):  # A
        return bisect(people, day, key=date)  # unknown A
finder = Finder()
finder.find([])
register(finder.find)

# Or if Python may call it by itself.
class Finder:
    def __contains__(self, people):  # A
        return bisect(people, day, key=date)  # unknown A
Finder().__contains__([])

# A call on an object of another class isn't one of it.
class Finder:
    def find(self, people):
        return bisect(people, day, key=date)
class Other:
    def find(self, people):
        pass
    def go(self):
        self.find(load())
Finder().find([])
for other in [Other()]:
    other.find(load())

# A constructor is judged by its calls, unless its class is passed around.
class Finder:
    def __init__(self, people):
        self.at = bisect(people, day, key=date)
class Heir(Finder):
    pass
class Other:
    def __init__(self, people):  # A
        self.at = bisect(people, day, key=date)  # unknown A
Heir([]), Other([])
register(Other)
