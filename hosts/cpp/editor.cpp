// Checks that an editor can share a network with plugin.cpp, whose file is its argument.
#undef NDEBUG
#include <dlfcn.h>

#include <cassert>

#include "lanes.hpp"
#include "random_call.hpp"

using namespace lanes;

class Plugin {
 public:
  explicit Plugin(const char *file) : module_(dlopen(file, RTLD_NOW)) { assert(module_); }
  ~Plugin() { dlclose(module_); }

  template <class Function>
  Function *find(const char *name) const {
    void *found = dlsym(module_, name);
    assert(found);
    return reinterpret_cast<Function *>(found);
  }

 private:
  void *module_;
};

static Road road_of_line(uint64_t id) { return {id, {id, 0, 0}, {id + 1, 18000, 0}, 1, 1}; }

static void a_plugin_reads_and_edits_a_line(const char *file, uint64_t roads) {
  Network network;
  for (uint64_t i = 1; i <= roads; i++) network.put_roads({road_of_line(i)});
  for (uint64_t id : {1, 3}) network.put_depot({id, id, 0});
  Plugin(file).find<void(Network &)>("check_line_and_widen")(network);
  assert(network.road(1)->forward_lanes == 2 && network.junctions().size() == roads + 1);
}

// Whoever made a network, and whoever makes each call, it answers like one that isn't shared.
static void sharing_changes_no_answer(const char *file, bool is_made_by_plugin) {
  Plugin plugin(file);
  auto call_from_plugin = plugin.find<void(Network &, uint64_t, std::string &)>("make_random_call");
  Network shared, alone;
  if (is_made_by_plugin) plugin.find<void(Network &)>("start_afresh")(shared);

  std::mt19937_64 random(is_made_by_plugin);
  for (int calls = 0; calls < 20000; calls++) {
    const uint64_t seed = random();
    std::string answer;
    if (random() % 2) {
      call_from_plugin(shared, seed, answer);
    } else {
      answer = random_call(shared, seed);
    }
    assert(answer == random_call(alone, seed));
  }
}

static void a_network_outlasts_the_closing_of_its_plugin(const char *file) {
  Network network;
  Plugin(file).find<void(Network &)>("start_afresh")(network);
  for (uint64_t i = 1; i <= 20; i++) network.put_roads({road_of_line(i)});
  assert(network.road(1) && network.junctions().size() == 21);
}

#ifdef HAS_ONE_COPY
static void one_copy_needs_no_wrapper(const char *file) {
  Plugin plugin(file);
  lanes_Network handle;
  lanes_Network_new(&handle);
  for (uint64_t i = 1; i <= 20; i++) {
    Road road = road_of_line(i);
    assert(lanes_Network_put_roads(&handle, {&road, 1}).kind == lanes_ExceptionListOrProblem_ok);
    assert(plugin.find<bool(const lanes_Network *, uint64_t)>("has_road_in_c")(&handle, i));
  }
  lanes_drop_Network(&handle);
}
#endif

int main(int count, char **arguments) {
  assert(count == 2);
  const char *file = arguments[1];
  for (bool is_made_by_plugin : {false, true}) sharing_changes_no_answer(file, is_made_by_plugin);
  for (uint64_t roads : {20, 8}) a_plugin_reads_and_edits_a_line(file, roads);
  a_network_outlasts_the_closing_of_its_plugin(file);
#ifdef HAS_ONE_COPY
  one_copy_needs_no_wrapper(file);
#endif
}
