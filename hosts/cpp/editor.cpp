// Checks that an editor can share a network with plugin.cpp, whose file is its argument.
#undef NDEBUG
#include <dlfcn.h>

#include <cassert>

#include "lanes.hpp"
#include "random_call.hpp"

using namespace lanes;

class Plugin {
 public:
  explicit Plugin(const char *file) : module_(dlopen(file, RTLD_NOW)) { assert(module_); }
  ~Plugin() { dlclose(module_); }

  template <class Function>
  Function *find(const char *name) const {
    void *found = dlsym(module_, name);
    assert(found);
    return reinterpret_cast<Function *>(found);
  }

 private:
  void *module_;
};

static Network line(uint64_t roads) {
  Network network;
  for (uint64_t i = 1; i <= roads; i++) network.put_roads({{i, {i, 0, 0}, {i + 1, 18000, 0}, 1, 1}});
  for (uint64_t id : {1, 3}) network.put_depot({id, id, 0});
  return network;
}

static void a_plugin_reads_and_edits_a_line(const char *file, uint64_t roads) {
  Network network = line(roads);
  Plugin(file).find<void(Network &)>("check_line_and_widen")(network);
  assert(network.road(1)->forward_lanes == 2 && network.junctions().size() == roads + 1);
}

// Whoever made a network, and whoever makes each call, the answers are those of one that isn't shared.
static void sharing_changes_no_answer(const char *file, bool is_made_by_plugin) {
  Plugin plugin(file);
  auto call_from_plugin = plugin.find<void(Network &, uint64_t, std::string &)>("make_random_call");
  Network shared, alone;
  if (is_made_by_plugin) plugin.find<void(Network &)>("start_afresh")(shared);

  std::mt19937_64 random(is_made_by_plugin);
  for (int calls = 0; calls < 20000; calls++) {
    const uint64_t seed = random();
    std::string answer;
    if (random() % 2) {
      call_from_plugin(shared, seed, answer);
    } else {
      answer = random_call(shared, seed);
    }
    assert(answer == random_call(alone, seed));
  }
}

int main(int count, char **arguments) {
  assert(count == 2);
  const char *file = arguments[1];
  for (bool is_made_by_plugin : {false, true}) sharing_changes_no_answer(file, is_made_by_plugin);
  for (uint64_t roads : {20, 8}) a_plugin_reads_and_edits_a_line(file, roads);
}
